import ./helpers/reading {
  as_laps, choices_for, notes_in, problems_in, race_in, story_in, table_in,
}
import ./helpers/sheets { rising_laps }

test "a gap goes by the topmost full time, and s.t. by the line above" {
  text = """
    Rider,Status,Mill,Finish
    Ann,,+0:20,2:00:00
    Bea,,40:00,s.t.
    Cy,,+0:00,+0:10
    Dee,,,S.T.
    Eve,,+0:10.5,+0:20.1
    Fay,DSQ,s.t.,1:59:00
    """
  expect table_in(text) == [
    "Mill|Finish",
    "1|Ann|+0:20|+1:00",
    "1|Bea|+0:00|+1:00",
    "3|Cy|+0:00|+1:10",
    "3|Dee|missing|+1:10",
    "5|Eve|+0:10.5|+1:20.1",
    "DSQ|Fay|+0:10.5|+0:00",
  ]

  stages = story_in(text).stages
  expect stages[0].packs == [[1, 2], [4, 5, 0]]
  expect stages[1].packs == [[5], [0, 1, 2, 3], [4]]
}

const no_time_above = "“s.t.” has nothing to go by. The line above has no time there."

test "s.t. is refused unless the line just above has a time" {
  above = each("", "0:00", "DNF")
  expect problems_in("Rider,Mill,Finish\nAnn,20:00,40:00\nBea,20:00,{above}\nCy,20:00,s.t.")
    == ["4: Cy at Finish: {no_time_above}"]
  expect problems_in("Rider,Mill,Finish\nAnn,s.t.,40:00\nBea,20:00,40:00")
    == ["2: Ann at Mill: {no_time_above}"]
}

test "s.t. can follow a start at zero, another s.t. or an empty line" {
  race = race_in("Rider,Start,Finish\nAnn,0:00,1:00\nBea,s.t.,s.t.\n\nCy,S.t.,s.T.")
  expect race.riders[2].marks == [:timed(0), :timed(60_000)]
}

test "a gap is refused in a column whose only full times are zero" {
  text = "Rider,Deficit,Mill,Finish\nAnn,0:00,20:00,40:00\nBea,+0:30,20:00,40:30"
  expect problems_in(text) == [
    "3: Bea at Deficit: “+0:30” has nothing to go by. Its column needs a full time that isn’t zero.",
  ]
  expect table_in(text, choices_for(text, [("Deficit", :ignored)]))[2] == "2|Bea|+0:00|+0:30"
}

test "neither can stand for a lap" {
  cell = each("s.t.", "+0:00", "+0:10")
  expect problems_in(rising_laps.replace("20:45,21:00", "20:45,{cell}"), as_laps)
    == ["3: Bea at Lap 3: “{cell}” can’t stand for a lap. Write the lap’s own time."]
}

test "neither makes a column a checkpoint" {
  expect table_in(
    "Rider,A,B,Back\nAnn,1:00,2:00,{each("", "0:00")}\nBea,1:00,2:00,{each("s.t.", "+0:01")}"
  )[0] == "A|B"
}

test "the time that a gap comes to is held to the rules for any other" {
  (cells, problem) = each(
    ("41:00,+1:00", "41:00 isn’t later than 41:00, the time before it."),
    ("DNF,s.t.", "there’s a time here, but the rider was already marked out."),
    (",+999:20:00", "“+999:20:00” comes to 1,000 hours or more."),
    (",+1 lap", "“+1 lap” isn’t a time. Write one like 1:02:03, or DNF, or nothing."),
  )
  expect problems_in("Rider,A,B\nAnn,20:00,40:00\nBea,{cells}") == ["3: Bea at B: {problem}"]
  expect table_in("Pos,Rider,A,B\n1,Ann,20:00,40:00\nDNF,Bea,+ 0:05,")[2] == "DNF|Bea|+0:05|out"
}

test "a gap that has slipped under Team still opens, with a note" {
  text = "Rider,Team,A,B\nS.T.,Tern,20:00,40:00\nBea,+0:30,40:40"
  expect race_in(text).riders[1].team == "+0:30"
  expect notes_in(text)
    == ["Under Team, “+0:30” on line 3 isn’t read as a gap. Look for a cell that’s left out."]
}

expect read_mark(each("DNF", "dns", "DSQ", "Dq", "OTL", "ABD")) == some(Mark.out)
expect read_mark(each("", "-", "–", "?", "n/a")) == some(Mark.blank)
