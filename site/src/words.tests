import ./crossings { find_crossings }
import ./helpers { race_of }
import ./story { tell }

fn story_of(lines: [Str]) -> Story { tell(race_of(lines), 5000) }

fn pack_names(lines: [Str]) -> List<Text> {
  stage = story_of(lines).stages[0]
  List.filled_by(stage.packs.size, number => place_name(stage, :pack(number)))
}

test "groups are named by their place on the road, without counting lone riders" {
  expect pack_names(["A 0", "B 0", "C 10", "D 20", "E 20", "F 30", "G 30"])
    == ["the lead group", "alone", "the first chase group", "the second chase group"]
  expect pack_names(["A 0", "B 10", "C 10", "D -"]) == ["alone in front", "the peloton"]
  expect pack_names(["A 0", "B 0", "C 9", "D 9"]) == ["the lead group", "the first chase group"]
}

test "the headline names whoever led at the last checkpoint, and doesn't break a tie" {
  expect headline(story_of(["Ann 0 130", "Bea 0 100"]))
    == "2 riders broke into as many as 2 packs. Bea led at B, alone by 0:30."
  expect headline(story_of(["Ann 0 100", "Bea 0 100", "Cy 0 101"]))
    == "3 riders stayed in one pack. Ann and Bea led at B, in a pack of 3."
  expect headline(story_of(["Ann 0 100"])) == "1 rider stayed in one pack. Ann led at B."
}

test "a caption gives both groups, and owns up to a rider who may have come too" {
  story = story_of(["A 0 100", "B 0 100", "Cy 60 102", "D 60 160", "E 61 160", "Fay 60 -"])
  crossing = find_crossings(story)[0]
  expect deed(story, crossing) == "bridged alone"
  expect route(story, crossing) == "from the peloton at A (+1:00) to the peloton at B (+0:02)."
  expect doubt(story, crossing)
    == "Fay missed a checkpoint on the way, and may have come along unseen."
}

test "a long list of names is cut short, but still adds up" {
  story = story_of(["A 0", "B 0", "C 0", "D 0", "E 0", "F 0", "G 0"])
  expect names(story, [0, 1, 2, 3, 4, 5]) == "A, B, C, D, E and F"
  expect names(story, [0, 1, 2, 3, 4, 5, 6]) == "A, B, C, D, E and 2 others"
}

expect distance(Checkpoint { name: "", km: 100.0 }) == "km 100"
expect distance(Checkpoint { name: "", km: 42.5 }) == "km 42.5"
