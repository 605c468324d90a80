import ./crossings { find_crossings }
import ./helpers/races { race_of }
import ./helpers/reading { story_in }
import ./story { tell }

fn story_of(lines: [Str]) -> Story { tell(race_of(lines), 5000) }

fn pack_names(lines: [Str]) -> List<Text> {
  stage = story_of(lines).stages[0]
  List.filled_by(stage.packs.size, number => situation_name(stage, :pack(number)))
}

test "groups are named by their order on the road, without counting lone riders" {
  expect pack_names(["A 0", "B 0", "C 10", "D 20", "E 20", "F 30", "G 30"])
    == ["the lead group", "alone", "the first chase group", "the second chase group"]
  expect pack_names(["A 0", "B 10", "C 10", "D -"]) == ["alone in front", "the peloton"]
  expect pack_names(["A 0", "B 0", "C 9", "D 9"]) == ["the lead group", "the first chase group"]
}

test "the headline names whoever led at the last checkpoint, and doesn't break a tie" {
  expect headline(story_of(["Ann 0 130", "Bea 0 100"]))
    == "2 riders broke into as many as 2 packs. Bea led at B, alone by 0:30."
  expect headline(story_of(["Ann 0 100", "Bea 0 100", "Cy 0 101"]))
    == "3 riders stayed in one pack. Ann and Bea led at B, in a pack of 3."
  expect headline(story_of(["Ann 0 100"])) == "1 rider stayed in one pack. Ann led at B."
}

test "a caption gives both groups, and owns up to a rider who may have come too" {
  story = story_of(["A 0 100", "B 0 100", "Cy 60 102", "D 60 160", "E 61 160", "Fay 60 -"])
  crossing = find_crossings(story)[0]
  expect deed(crossing.way) == "bridged alone"
  expect route(story, crossing) == "from the peloton at A (+1:00) to the peloton at B (+0:02)."
  expect doubt(story, crossing)
    == "Fay missed a checkpoint on the way, and may have come along unseen."
}

// Ann and Bea lead through the mill and the bridge, a minute ahead of a peloton of four.
fn captions_with(eve: Str, ann_finish: Str = "30:00", bea_finish: Str = "30:00") -> List<Text> {
  times = """
    Rider,Mill,Bridge,Finish
    Ann,10:00,20:00,{ann_finish}
    Bea,10:00,20:00,{bea_finish}
    Eve,{eve}
    Cy,11:00,21:00,31:00
    Dee,11:00,21:00,31:00
    Fay,11:00,21:00,31:00
    Gus,11:00,21:00,31:00
    """
  story = story_in(times)
  find_crossings(story).map(crossing => {
    "{story.race.riders[crossing.rider].name} {deed(crossing.way)} {route(story, crossing)}"
  })
}

test "a rider who punctures out of the lead and chases onto the peloton hasn't bridged" {
  expect captions_with("10:00,21:30,31:00")
    == ["Eve crossed alone from the lead group at Mill (+0:00) to the peloton at Finish (+1:00)."]
}

test "a rider who attacks and is caught ahead of their old group hasn't dropped back" {
  expect captions_with("10:00,19:30,31:00", ann_finish: "32:00", bea_finish: "32:00")
    == ["Eve crossed alone from the lead group at Mill (+0:00) to the peloton at Finish (+0:00)."]
}

test "a rider who goes straight from one group to the other has dropped back or bridged" {
  expect captions_with("10:00,20:30,31:00") == [
    "Eve dropped back alone from the lead group at Mill (+0:00) to the peloton at Finish (+1:00).",
  ]
  expect captions_with("11:00,20:30,30:00")
    == ["Eve bridged alone from the peloton at Mill (+1:00) to the lead group at Finish (+0:00)."]
}

test "a rider with as many of their old group ahead as behind has only crossed" {
  expect captions_with("10:00,20:30,31:00", bea_finish: "32:00")
    == ["Eve crossed alone from the lead group at Mill (+0:00) to the peloton at Finish (+1:00)."]
}

test "only those of the old group who have a time are counted" {
  expect captions_with("10:00,20:30,31:00", bea_finish: "") == [
    "Eve dropped back alone from the lead group at Mill (+0:00) to the peloton at Finish (+1:00).",
  ]
  expect captions_with("10:00,20:30,31:00", ann_finish: "DNF", bea_finish: "")
    == ["Eve crossed alone from the lead group at Mill (+0:00) to the peloton at Finish (+0:00)."]
}

test "a long list of names is cut short, but still adds up" {
  story = story_of(["A 0", "B 0", "C 0", "D 0", "E 0", "F 0", "G 0"])
  expect names(story, [0, 1, 2, 3, 4, 5]) == "A, B, C, D, E and F"
  expect names(story, [0, 1, 2, 3, 4, 5, 6]) == "A, B, C, D, E and 2 others"
}

expect distance(Checkpoint { name: "", km: 100.0 }) == "km 100"
expect distance(Checkpoint { name: "", km: 42.5 }) == "km 42.5"

test "only the rider with a status is marked in a tie, and a caption shows them as they rode" {
  story = story_in(
    "Rider,Pos,Status,A,B\nAnn,,,1:00,9:00\nBea,,,1:00,9:00\nCy,dq,DNF,2:00,9:00\n"
      + "Dee,,,2:00,9:30\nEve,,,2:00,9:30"
  )
  expect headline(story).ends_with(" Ann, Bea and Cy (DQ) led at B, in a pack of 3.")
  expect find_crossings(story).map(crossing => (crossing.rider, crossing.way)) == [(2, :bridged)]
}

test "the headline ends by naming the missing leaders, if none was timed at the last checkpoint" {
  times =
    "Rider,Mill,Finish\nAnn,20:00,\nBea,20:02,\nCy,20:04,DNF\nDee,25:00,45:00\nEve,25:00,45:00"
  expect headline(story_in(times))
    == "5 riders broke into as many as 2 packs. Dee and Eve led at Finish, in a pack of 2. "
      + "Ann and Bea led at Mill, but have no time at Finish."
  expect headline(story_in(times.replace("20:02,", "20:02,40:00")))
    == "5 riders broke into as many as 2 packs. Bea led at Finish, alone by 5:00."
}
