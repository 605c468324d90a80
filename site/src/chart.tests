import ./helpers/races { Rolls, race_of, rolled_race }
import ./race { Checkpoint }
import ./story { tell }

// The road runs from 96 to 936 along this frame, and from 96 to 516 across it.
const frame = Frame { width: 1000.0, height: 600.0 }

fn chart_of(race: Race) -> Chart { lay_out(tell(race, 5 * second), frame) }

test "width is the number of riders, and open road is time" {
  chart = chart_of(race_of(["A 0 100", "B 0 130", "C 0 131", "D 0 132", "E 0 220"]))

  // Five lanes of 9 pixels leave 375 for the two minutes from front to back.
  expect chart.gates.map(gate => gate.span) == [
    Span { edge: 96.0, width: 45.0 },
    Span { edge: 96.0, width: 9.0 },
    Span { edge: 96.0 + 9.0 + 93.75, width: 27.0 },
    Span { edge: 507.0, width: 9.0 },
  ]
  expect chart.ribbons.map(ribbon => ribbon.leaving.edge) == [96.0, 105.0, 132.0]
}

test "a contour meets the front of a pack that's exactly that far behind" {
  chart = chart_of(race_of(["A 0 100", "B 0 130", "C 0 131", "D 0 220"]))
  expect chart.contours.map(contour => contour.behind / second) == [30, 60, 90, 120]
  expect chart.contours[0].across[1] == chart.gates[2].span.edge
  expect chart.contours[3].across[1] == chart.gates[3].span.edge
}

test "a longer leg is drawn longer" {
  race = race_of(["A 0 100 200"])
  checkpoints = [10.0, 20.0, 50.0].map(km => Checkpoint { name: "", km })
  expect chart_of(race).stations == [96.0, 516.0, 936.0]
  expect chart_of(Race { ..race, checkpoints }).stations == [96.0, 411.0, 936.0]
}

test "gates never overlap, and ribbons fill them exactly on both sides" (rolls: List<Rolls>) {
  if rolls.is_empty() { return }
  chart = chart_of(rolled_race(rolls))
  for index, gate in chart.gates {
    if chart.gates.get(index + 1) is some(next) and next.at == gate.at {
      expect gate.span.edge + gate.span.width < next.span.edge
    }

    if gate.at < 3 {
      expect fills(gate, chart.ribbons.filter(it => it.from == index).map(it => it.leaving))
    }

    if gate.at > 0 {
      expect fills(gate, chart.ribbons.filter(it => it.to == index).map(it => it.arriving))
    }
  }
}

fn fills(gate: Gate, spans: [Span]) -> Bool {
  var edge = gate.span.edge
  for span in spans {
    if not span.edge.is_near(edge, 1e-6) { return false }
    edge += span.width
  }

  not spans.is_empty() and edge.is_near(gate.span.edge + gate.span.width, 1e-6)
}

test "the ribbons that are level with a box are all of those that reach it" (
  rolls: List<Rolls>,
  start: u16,
  length: u8,
) {
  if rolls.is_empty() { return }
  chart = chart_of(rolled_race(rolls))
  along = F64(start % 1000)
  box = RoadRect { start: along, finish: along + F64(length), near: 0.0, far: 0.0 }
  expect chart.ribbons_level_with(box)
    == chart.ribbons.filter(ribbon => ribbon.start <= box.finish and box.start <= ribbon.finish)
}

test "a magnified scale puts a quarter of the time halfway across" {
  story = tell(race_of(["A 0 100", "B 0 130", "C 0 220"]), 5 * second)
  chart = lay_out(story, frame, spacing: :magnified)
  expect chart.gates[1..].map(gate => gate.span.edge) == [96.0, 96.0 + 9.0 + 196.5, 507.0]
  expect chart.contours.map(contour => contour.behind / second) == [10, 30, 60, 120]
}

// This goes by the riders' times and the size of the canvas, and not by the chart's own scale.
test "on any screen, each rider's gate is where their times put it" (
  rolls: List<Rolls>,
  is_phone: Bool,
  spacing: Spacing,
) {
  if rolls.is_empty() { return }
  story = tell(rolled_race(rolls), 5 * second)
  screen = if is_phone { Frame { width: 360.0, height: 560.0 } } else { frame }
  (near, far) = if is_phone { (84.0, 298.0) } else { (96.0, 516.0) }
  chart = lay_out(story, screen, spacing: spacing)
  lane = min(0.36 * (far - near) / F64(rolls.size), 9.0)
  longest = chart.gates.filter_map(gate => time_behind(story, gate)).max() else 0
  for gate in chart.gates {
    behind = time_behind(story, gate) else {
      expect gate.span.edge > far and gate.span.width == 0.0
      continue
    }

    ahead = chart.gates.sum(other => {
      if other.at == gate.at and time_behind(story, other) is some(time) and time < behind {
        other.riders.size
      } else {
        0
      }
    })

    share = F64(behind) / F64(max(longest, 30 * second))
    open = (far - near - lane * F64(rolls.size))
      * if spacing == :even { share } else { share.sqrt() }
    expect gate.span.edge.is_near(near + open + lane * F64(ahead), 1e-6)
    expect gate.span.width.is_near(lane * F64(gate.riders.size), 1e-6)
    expect gate.span.edge + gate.span.width <= far + 1e-6
  }
}

fn time_behind(story: Story, gate: Gate) -> Int? {
  times = story.race.riders.map(rider => rider.marks[gate.at].time())
  first = try gate.riders.filter_map(rider => times[rider]).min()
  first - (try times.filter_map(time => time).min())
}
