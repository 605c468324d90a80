// What each column is taken for, until it's chosen.
import ./helpers/reading { notes_in, places_in, race_in }
import ./race { Mark, Rider }

test "names are found without a heading, in two columns or in quotes" {
  expect race_in("No,Coureur,A,B\n7,Ann,1:00,2:00").riders[0].name == "Ann"
  expect race_in("First name,Last name,A,B\nAnn,Lee,1:00,2:00").riders[0].name == "Ann Lee"
  expect race_in("Rider,A,B\n\"Lee, Ann\",1:00,2:00").riders[0].name == "Lee, Ann"
  expect race_in("Rider\tA\tB\nLee, Ann \"Al\"\t1:00\t2:00").riders[0].name == "Lee, Ann \"Al\""
}

test "a column of places or statuses isn't taken for the names, however many riders are out" {
  (first, second) = each(("1", "DNF"), ("OK", "OK"))
  race = race_in("Pos,Coureur,A,B\n{first},Ann,1:00,2:00\n{second},Bea,1:00,2:00\nDNF,Cy,1:00,")
  expect race.riders.map(rider => rider.name) == ["Ann", "Bea", "Cy"]
  expect race.riders[2].marks == [:timed(60_000), :out]
}

test "a rider called Abd doesn't make the names a column of statuses" {
  race = race_in("Nom,Equipe,A,B\nAnn,Tern,1:00,2:00\nBea,Tern,1:00,2:00\nAbd,Tern,1:00,")
  expect race.riders[2] == Rider { name: "Abd", marks: [:timed(60_000), :blank] }
}

test "a column of categories isn't taken for the names" {
  race =
    race_in("Category,Competitor,A,B\nElite,Ann,1:00,2:00\nElite,Bea,1:00,2:00\nU23,Cy,1:00,2:00")
  expect race.riders.map(rider => rider.name) == ["Ann", "Bea", "Cy"]
}

type Label = elite | junior | masters | abd | unlabeled

test "the names are found behind any column of labels that riders share" (labels: List<Label>) {
  if labels.is_empty() { return }
  var text = "Groupe,Coureur,A,B", names = List<Text>()
  for label in labels + labels {
    names.push("Rider {names.size}")
    text += "\n{if label == :unlabeled { "" } else { label.name }},{names[names.size - 1]},1:00,2:00"
  }

  expect race_in(text).riders.map(rider => rider.name) == names
}

test "a team or a surname that's spelled like a status retires nobody, under any heading" {
  text = "Rider,{each("Team name", "Nom")},A,B,C\nAnn,Tern,1:00,2:00,3:00\nBea,ABD,1:00,2:00,"
  expect race_in(text).riders[1].marks == [:timed(60_000), :timed(120_000), :blank]
  expect notes_in(text)[1].ends_with(
    " isn’t read as a status, so “ABD” there puts nobody out. If it is one, head it “Status”."
  )
}

fn marks_beside_code(code: Str) -> List<Mark> {
  race_in("Rider,Code,Mill,Finish\nAnn,{code},20:00,40:00\nBea,ABD,20:00,").riders[1].marks
}

test "ABD retires nobody among codes in capitals, in small letters or in another script" {
  expect marks_beside_code(each("TRN", "trn", "Луч")) == [:timed(1_200_000), :blank]
}

test "any one letter makes a word, and a number or a sign doesn't" {
  letter = each("ABCDEFGHIJKLMNOPQRSTUVWXYZabcdefghijklmnopqrstuvwxyzÀÿЛ東𐐀".chars.list())
  expect marks_beside_code("{letter}") == [:timed(1_200_000), :blank]
  expect marks_beside_code(each("12", "@[`\{~")) == [:timed(1_200_000), :out]
}

test "a star is enough to keep a spare column from holding statuses" {
  text = "Rider,Mill,Finish,Jury\nAnn,20:00,40:00,★\nBea,20:00,40:30,DSQ"
  expect places_in(text) == "1 2"
  expect notes_in(text)[1].starts_with("Jury isn’t read as a status")
}

test "statuses are known by their heading, or by having no other words among them" {
  (heading, other) =
    each(("Remarks", "Flat"), ("Gap", "s.t."), ("Rang", "1"), ("Etat", "OK"), ("", "–"))
  text = "Rider,A,B,{heading}\nAnn,1:00,2:00,{other}\nBea,1:00,,ABD"
  expect race_in(text).riders[1].marks == [:timed(60_000), :out]
  expect not notes_in(text).any(note => note.contains("puts nobody out"))
}

expect read_checkpoint("Old Mill km 42") == Checkpoint { name: "Old Mill", km: 42.0 }
expect read_checkpoint("Bridge (42,5 km)") == Checkpoint { name: "Bridge", km: 42.5 }
expect read_checkpoint("Lap 2 km 30") == Checkpoint { name: "Lap 2", km: 30.0 }
expect read_checkpoint("Lap 2 30km") == Checkpoint { name: "Lap 2", km: 30.0 }
expect read_checkpoint("KM 7 - Church") == Checkpoint { name: "Church", km: 7.0 }
expect read_checkpoint("42km") == Checkpoint { name: "", km: 42.0 }
expect read_checkpoint("Lap 2") == Checkpoint { name: "Lap 2" }
expect read_checkpoint("Kemmel (west) km 40") == Checkpoint { name: "Kemmel (west)", km: 40.0 }
expect read_checkpoint("20 km to go") == Checkpoint { name: "20 km to go" }

test "a name comes back whole, however its distance is written" {
  name = each("Mill", "Lap 2", "Kemmel (west)", "(Neutral) start", "Côte [cat. 3]", "Sint-Anna")
  pattern =
    each("# km 40", "# (40 km)", "# ( km 40 )", "#, km 40", "# - 40km", "# @ 40 km", "km 40 - #")
  expect read_checkpoint(pattern.replace("#", name)) == Checkpoint { name, km: 40.0 }
}

test "a distance to the finish isn't taken for one from the start" {
  heading = each("20 km to go", "Mill (20km To Go)", "5 km left", "Mill, 5 km remaining")
  expect read_checkpoint(heading) == Checkpoint { name: heading }
}
