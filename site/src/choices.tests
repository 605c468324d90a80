import ./helpers/reading { choices_for, notes_in, problems_in, race_in, table_in }
import ./helpers/sheets { dead_mat, finish_first }
import ./race { Checkpoint }

test "an export with its finish before its splits is read once three columns are chosen" {
  expect not problems_in(finish_first).is_empty()
  var purposes: List<(Str, Purpose)> = [("First", :name), ("Time", :finish), ("Club", :checkpoint)]
  expect table_in(finish_first, choices_for(finish_first, purposes)) == [
    "Mill|Club|Finish",
    "1|Ann Lee|+0:00|+0:00|+0:00",
    "2|Ann Roy|+0:01|+0:11|+0:30",
    "DNF|Cy Diaz|+0:02|out|out",
  ]

  purposes.push(("Pos", :ignored))
  choices = choices_for(finish_first, purposes)
  expect table_in(finish_first, choices)[3] == "missing|Cy Diaz|+0:02|missing|missing"
  expect notes_in(finish_first, choices) == ["Not used as checkpoints: Pos, Bib, Gap."]
}

test "bibs can be names, and a chosen checkpoint stays though it has no times" {
  expect table_in(dead_mat, choices_for(dead_mat, [("Bib", :name), ("Dike", :checkpoint)]))
    == ["Start|Mill|Dike*|Finish", "1|11|+0:00|+0:00|missing|+0:00", "DNF|12|+0:00|missing|out|out"]
}

test "a finish time is named Finish, and keeps its heading's distance" {
  text = "Rider,Total (85 km),Mill km 30\nAnn,2:00:00,40:00"
  expect race_in(text, choices_for(text, [("Total (85 km)", :finish)])).checkpoints
    == [Checkpoint { name: "Mill", km: 30.0 }, Checkpoint { name: "Finish", km: 85.0 }]
}

test "two finish times are refused" {
  expect problems_in(finish_first, choices_for(finish_first, [
    ("Time", :finish), ("Club", :finish),
  ])) == ["1: Only one column can be the Finish time, but it’s chosen for Time and Club."]
}

test "a choice for one column doesn't change what another is taken for" {
  text = "Rider,Nom,Time,Start,Mill\nAnn,Lee,40:00,0:00,20:00"
  expect table_in(text, choices_for(text, [("Time", :finish)]))[0] == "Mill|Finish"
  expect problems_in(text, choices_for(text, [("Rider", :ignored), ("Time", :finish)])) == [
    "1: No column has the riders’ names. Choose Name for one, or add one with the heading “Rider”.",
  ]
}

test "a zero is a time at the checkpoint that's ridden first, and not in the leftmost column" {
  text = "Rider,Time,Start\nAnn,40:00,0:00\nBea,0:00,0:00"
  expect table_in(text, choices_for(text, [("Time", :finish), ("Start", :checkpoint)]))
    == ["Start|Finish", "1|Ann|+0:00|+0:00", "missing|Bea|+0:00|missing"]
}

test "a column of words can be chosen for the statuses or the teams" {
  text = "Rider,Code,A,B\nAnn,TRN,1:00,2:00\nBea,ABD,1:00,"
  expect table_in(text, choices_for(text, [("Code", :status)]))[2] == "ABD|Bea|+0:00|out"
  bea = race_in(text, choices_for(text, [("Code", :team)])).riders[1]
  expect bea.team == "ABD" and bea.marks[1] == :blank
}

test "a time is no name or team, even in a chosen column" {
  text = "Rider,A,B,C\nAnn,1:00,2:00,3:00"
  expect problems_in(text, choices_for(text, [("A", each(Purpose.name, Purpose.team))]))[0]
    .starts_with("2: Under A, “1:00” is a time.")
}
