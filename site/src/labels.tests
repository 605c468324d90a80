import ./chart { lay_out }
import ./helpers/races { Rolls, Sightings, model_flag, patchy_story, race_of, rolled_race }
import ./helpers/reading { story_in }
import ./helpers/sheets { big_field }
import ./story { tell }
import ./tints { tint_gates }

fn labels_of(story: Story, frame: Frame) -> List<Label> {
  chart = lay_out(story, frame)
  place_labels(story, chart, tint_gates(chart))
}

test "each pack is labeled with its riders and its time behind the leader" {
  story = tell(race_of(["Ann 0 100", "B 0 130", "C 0 132", "D 0 175", "E 0 -", "F 0 DNF"]), 5000)
  labels = labels_of(story, Frame { width: 1000.0, height: 600.0 })
  at_finish = labels.filter(label => label.rect.center().x > 900.0 and label.text != "")
  expect at_finish.sorted_by(label => label.rect.y).map(label => label.text)
    == ["B", "Ann", "+0:30", "2", "+1:15", "1 missing", "1 out"]
}

fn beside_packs(story: Story, frame: Frame) -> List<Text> {
  labels_of(story, frame).filter(label => label.style == :plain).map(label => label.text)
}

test "a thin ribbon's label is spelled out, on a side that no ribbon crosses" {
  frame = each(Frame { width: 1342.0, height: 570.0 }, Frame { width: 1600.0, height: 736.0 })
  story = story_in(big_field())
  expect beside_packs(story, frame) == ["3 riders +1:30", "3 riders +2:00"]
  for label in labels_of(story, frame).filter(it => it.style == :plain) {
    expect ribbons_behind(lay_out(story, frame), label.rect) == 0
  }
}

test "where there's no room to spell it out, the label stays brief" {
  expect beside_packs(story_in(big_field()), Frame { width: 320.0, height: 560.0 })
    == ["3 · +1:30", "3 riders +2:00"]
}

test "no label covers another, on a wide screen or a phone" (rolls: List<Rolls>, is_phone: Bool) {
  if rolls.is_empty() { return }
  story = tell(rolled_race(rolls), 5000)
  frame = Frame { width: if is_phone { 360.0 } else { 1000.0 }, height: 600.0 }
  labels = labels_of(story, frame)
  for index, label in labels { expect is_clear(labels[..index], label.rect) }
}

// The labels that are at a checkpoint, and clear of the road.
fn heading_at(story: Story, frame: Frame, at: Size) -> List<Text> {
  along = lay_out(story, frame).stations[at]
  labels_of(story, frame)
    .filter(label => {
      center = frame.locate(label.rect.center())
      (center.along - along).abs() <= 25.0 and center.across < 70.0 and label.text != ""
    })
    .map(label => label.text)
    .sorted()
}

test "just the flagged checkpoints have a warning by their name" (
  riders: List<Sightings>,
  is_phone: Bool,
) {
  if riders.is_empty() { return }
  story = patchy_story(riders)
  frame = Frame { width: if is_phone { 360.0 } else { 1000.0 }, height: 600.0 }
  for at, checkpoint in story.race.checkpoints {
    var expected: List<Text> = [checkpoint.name]
    if model_flag(story, at) is not none { expected.push("leader not timed") }
    expect heading_at(story, frame, at) == expected
  }
}

// The leader is only seen at the start, so every other checkpoint is flagged.
fn flagged_course(legs: Int) -> Story {
  bea = List.filled_by(legs + 1, at => "{60 + 100 * at}").join(" ")
  tell(race_of(["Ann 0{" -".repeat(legs)}", "Bea {bea}"]), 5000)
}

test "every flag of a run has room, on the shortest even legs that the page draws" {
  frame = each(
    Frame { width: 160.0 + 20.0 * 52.0, height: 500.0 },
    Frame { width: 340.0, height: 2900.0 },
  )
  story = flagged_course(20)
  for at in 1..=20 {
    expect heading_at(story, frame, at) == [story.race.checkpoints[at].name, "leader not timed"]
  }
}

test "where the flags are too crowded to show, a flagged checkpoint isn't named either" {
  (story, frame) = (flagged_course(20), Frame { width: 700.0, height: 500.0 })
  headings = List.filled_by(20, leg => heading_at(story, frame, leg + 1))
  expect headings.count(heading => heading.size == 2) >= 10
  expect headings.all(heading => heading.is_empty() or heading.has("leader not timed"))
}
