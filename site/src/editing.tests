import ./helpers/reading { choices_for, problems_in }
import ./helpers/sheets { dead_mat }

fn listed_in(text: Str, choices: Choices = Choices {}) -> List<Text> {
  list_columns(text, choices).map(column => "{column.label}: {column.purpose.label}")
}

test "a column of statuses is listed as ignored until it has one, or is chosen" {
  text = "Pos,Rider,,B\n1,Ann,1:00,2:00"
  expect listed_in("Spring Classic\n{text}")
    == ["Pos: Ignore", "Rider: Name", "Column 3: Checkpoint", "B: Checkpoint"]
  expect listed_in("{text}\ndns,Bea")[0] == "Pos: Status"
  expect listed_in(text, choices_for(text, [("Pos", :status)]))[0] == "Pos: Status"
  expect listed_in(" \n").is_empty()
}

test "a quote mark that isn't closed leaves the list, and the choices" {
  choices = choices_for(dead_mat, [("Bib", :name)])
  text = "{dead_mat}\n\"13,0:00"
  expect problems_in(text, choices)[0].starts_with("4: This line can’t be read")
  expect listed_in(text, choices) == listed_in(dead_mat, choices)
  expect lasting_choices(text, choices) == choices
  expect lasting_choices("\"{dead_mat}", choices) == choices
}

test "a choice lasts just while its column has the same heading and position" {
  choices = choices_for(dead_mat, [("Bib", :name), ("Dike", :checkpoint)])
  expect lasting_choices("Spring Classic\n{dead_mat}", choices) == choices
  changed =
    dead_mat.replace("Mill,Dike,Finish", each("Dike,Mill,Finish", "Mill,dike,Finish", "Mill"))
  expect lasting_choices(changed, choices) == choices_for(dead_mat, [("Bib", :name)])
}

test "it takes two checkpoints whose headings begin with Lap to look like laps" {
  (headings, expected) =
    each(("LAP 1,lap2,C", true), ("Lap 1,Last lap,C", false), ("Lap 1,B,Laps", false))
  text = "Rider,{headings}\nAnn,1:00,2:00,2"
  expect look_like_laps(list_columns(text, Choices {})) == expected
}
