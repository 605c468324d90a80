import ./chart { lay_out }
import ./crossings { find_crossings }
import ./geometry { Frame }
import ./helpers/races { Rolls, race_of, rolled_race }
import ./labels { place_labels }
import ./story { tell }
import ./tints { tint_gates }

test "a caption names the rider, and is tied to the middle of their thread" {
  story = tell(race_of(["A 0 100", "B 0 100", "Cy 60 100", "D 60 160", "E 60 160"]), 5000)
  chart = lay_out(story, Frame { width: 1000.0, height: 600.0 })
  [caption] = place_captions(story, chart, find_crossings(story), []) else panic("there's one")
  expect caption.lines.map(line => line.text) == ["Cy", "bridged alone"]

  // Cy goes from the first lane of the rear pack, at 489, to the third of the front one, at 114.
  expect caption.anchor == Point { x: 516.0, y: (489.0 + 114.0) / 2.0 + 4.5 }
}

test "those who bridged get room first, and the others by how near the front they are" {
  groups: [Str] = [
    "A 0 1000 2000", "B 0 1000 2000", "C 60 1060 2060", "D 60 1060 2060", "E 120 1120 2120",
    "F 120 1120 2120", "G 180 1180 2180", "H 180 1180 2180", "I 240 1240 2240", "J 240 1240 2240",
  ]
  soloists: [Str] = ["Ann 240 1225 2180", "Bea 120 1210 2180", "Cy 60 1105 2120", "Dee 0 1090 2060"]
  story = tell(race_of(groups + soloists), 5000)
  chart = lay_out(story, Frame { width: 1000.0, height: 600.0 })
  captions = place_captions(story, chart, find_crossings(story), [])
  expect captions.map(caption => caption.lines.map(line => line.text).join(" "))
    == ["Ann bridged alone", "Dee crossed alone", "Cy dropped back alone", "Bea crossed alone"]
}

test "captions cover no label, and no other caption" (rolls: List<Rolls>) {
  if rolls.is_empty() { return }
  story = tell(rolled_race(rolls), 5000)
  chart = lay_out(story, Frame { width: 1000.0, height: 600.0 })
  labels = place_labels(story, chart, tint_gates(chart))
  captions = place_captions(story, chart, find_crossings(story), labels)
  for index, caption in captions {
    expect not labels.any(label => label.rect.overlaps(caption.rect))
    expect not captions[..index].any(other => other.rect.overlaps(caption.rect))
  }
}

fn hides_a_mark(rolls: [Rolls], frame: Frame) -> Bool {
  story = tell(rolled_race(rolls), 5000)
  chart = lay_out(story, frame)
  labels = place_labels(story, chart, tint_gates(chart))
  captions = place_captions(story, chart, find_crossings(story), labels)
  covers = labels.map(label => label.rect) + captions.map(caption => caption.rect)
  chart.gates.any(gate => {
    gate.situation is not :pack(_)
      and covers.any(rect => rect.has(frame.point(gate.along, gate.span.edge)))
  })
}

test "no words hide the mark of a rider who's missing or out" (rolls: List<Rolls>, is_phone: Bool) {
  if rolls.is_empty() { return }
  expect not hides_a_mark(rolls, Frame {
    width: if is_phone { 360.0 } else { 1000.0 },
    height: 600.0,
  })
}

test "on a phone, a caption beside the last pack leaves a missing rider's mark in view" {
  bunch: Rolls = (0, 0, 0, 0)
  rolls: List<Rolls> = [
    bunch,
    bunch,
    bunch,
    (0, 0, 2, 0),
    bunch,
    bunch,
    (0, 0, 0, 2),
    bunch,
    (0, 0, 2, 2),
    (0, 0, 0, 10),
    (0, 0, 0, 2),
    bunch,
    bunch,
    (0, 0, 4, 0),
  ]
  expect not hides_a_mark(rolls, Frame { width: 360.0, height: 600.0 })
}
