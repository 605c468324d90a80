// Which cells put a rider out, and from where.
import ./columns { Purpose }
import ./editing { list_columns }
import ./helpers/reading {
  choices_for, notes_in, places_in, problems_in, race_in, story_in, table_in, tally_in,
}
import ./words { headline }

test "a DNF in a status column applies after the last time, but one in a name or team doesn't" {
  race = race_in("Pos,Rider,Team,A,B,C\n1,Ann,,1:00,2:00,3:00\nDNF,Bea,,,2:00,\n3,Abd,DNS,1:00,,")
  expect race.riders[1].marks == [:blank, :timed(120_000), :out]
  expect race.riders[2].marks == [:timed(60_000), :blank, :blank]
}

const failed_mat = """
  Rider,Mill,Bridge,Dike,Finish
  Ann,20:00,40:00,,1:20:00
  Bea,20:00,,DNF,
  Cy,20:00,40:00,DSQ,1:19:00
  """

test "a DNF at a mat that failed doesn't retire a rider at the checkpoint that she missed before it" {
  expect table_in(failed_mat) == [
    "Mill|Bridge|Finish",
    "1|Ann|+0:00|+0:00|+1:00",
    "DNF|Bea|+0:00|missing|out",
    "DSQ|Cy|+0:00|+0:00|+0:00",
  ]

  expect notes_in(failed_mat) == ["Not used as checkpoints: Dike."]
  expect table_in(failed_mat.replace("Dike", "Status"))[2] == "DNF|Bea|+0:00|out|out"

  // A Finish time isn't a Checkpoint column, so Dike is no longer between two.
  expect table_in(failed_mat, choices_for(failed_mat, [("Finish", :finish)]))[2]
    == "DNF|Bea|+0:00|out|out"
}

test "one line can have words under Pos, at a failed mat and at a checkpoint" {
  text = """
    Pos|Rider|Mill|Dike|Bridge|Dunes|Finish
    1|Lee, Ann|20:00,5||40:00||1:20:00
    OTL|Roy, Bea|20:01|||DNF|
    |Fox, Di|20:30|DNS||DSQ|
    """
  expect table_in(text) == [
    "Mill|Bridge|Finish",
    "1|Lee, Ann|+0:00|+0:00|+0:00",
    "OTL|Roy, Bea|+0:00.5|missing|out",
    "DNS|Fox, Di|+0:29.5|out|out",
  ]

  expect tally_in(text) == "1 finished, 1 DNS, 1 OTL"
}

const with_reasons = """
  Rider,Mill,Finish,Remarks
  Ann,20:00,40:00,DSQ (drafting)
  Bea,20:00,40:30,
  Cy,20:00,,DNF - crash
  Di,20:00,40:40,(dq)
  Ed,20:00,40:50,Waited after the DNF
  Fay,20:00,,Abdominal pain
  """

test "a status may come with a reason, and the Place is its word alone" {
  (text, purposes): (Text, List<(Str, Purpose)>) =
    each((with_reasons, []), (with_reasons.replace("Remarks", "Jury"), [("Jury", :status)]))
  choices = choices_for(text, purposes)
  expect table_in(text, choices)[1..] == [
    "DSQ|Ann|+0:00|+0:00",
    "1|Bea|+0:00|+0:30",
    "DNF|Cy|+0:00|out",
    "DQ|Di|+0:00|+0:40",
    "2|Ed|+0:00|+0:50",
    "missing|Fay|+0:00|missing",
  ]

  expect tally_in(text, choices) == "2 finished, 1 DNF, 2 DSQ, 1 missing"
  expect headline(story_in(text, choices)).contains("Ann (DSQ) led")
  expect notes_in(text, choices).size == 1
}

test "outside a column of statuses it gets a note, and at a checkpoint it's refused" {
  text = with_reasons.replace("Remarks", "Jury")
  expect tally_in(text) == "4 finished, 2 missing"
  expect notes_in(text)[1..] == [
    "Jury isn’t read as a status, so “DSQ (drafting)” there puts nobody out. "
      + "If it is one, head it “Status”.",
  ]

  expect problems_in("Rider,Mill,Finish\nAnn,20:00,40:00\nCy,20:00,DNF - crash")[0]
    .starts_with("3: Cy at Finish: “DNF - crash” isn’t a time.")
}

test "another word under Status puts nobody out, and a note says so" {
  text = "Rider,Mill,Finish,Status\nAnn,20:00,40:00,OK\nBea,20:00,40:30,Disqualified"
  expect tally_in(text) == "2 finished"
  expect notes_in(text)[1..] == [
    "Under Status, “Disqualified” puts nobody out. "
      + "To do that, begin it with DNF, DNS, DSQ, DQ, OTL or ABD.",
  ]

  expect notes_in(text.replace("OK", each("Finished", "fin.", "n/a", "12"))) == notes_in(text)
  expect notes_in(text, choices_for(text, [("Status", :ignored)])).size == 1
}

test "under Status, a star is no word, and doesn't hide the one after it" {
  text = "Rider,Mill,Finish,Status\nAnn,20:00,40:00,★\nBea,20:00,40:30,DSQ"
  expect table_in(text)[1..] == ["1|Ann|+0:00|+0:00", "DSQ|Bea|+0:00|+0:30"]
  expect notes_in(text) == ["Not used as checkpoints: Status."]
  starred = text.replace("★", "★DQ")
  expect places_in(starred) == "DQ DSQ" and tally_in(starred) == "0 finished, 2 DSQ"
}

// What a jury's remark is made of.
table Scrap | text: Str | has_letters: Bool {
  dsq       | "DSQ"     | true
  dq        | "dq"      | true
  dnf       | "Dnf"     | true
  dns       | "DNS"     | true
  otl       | "otl"     | true
  abd       | "Abd"     | true
  ok        | "OK"      | true
  fin       | "Fin"     | true
  crash     | "crash"   | true
  accent    | "ó"       | true
  space     | " "       | false
  hard_gap  | "\u{a0}"  | false
  bracket   | "("       | false
  dash      | "–"       | false
  stop      | "."       | false
  digit     | "2"       | false
}

// A slow model of a remark's runs of letters, in capitals.
fn model_words(scraps: [Scrap]) -> List<Text> {
  spaced = scraps.map(scrap => if scrap.has_letters { scrap.text.upper_ascii() } else { " " })
  spaced.join("").words().list().map(word => "{word}")
}

type Holder = status | remarks | chosen | spare

test "a remark takes away a place just if its first word says so, and else a note may quote it" (
  scraps: List<Scrap>,
  holder: Holder,
) {
  remark = unicode.trim(scraps.map(scrap => scrap.text).join(""))
  heading = ["Status", "Remarks", "Jury", "Jury"][Int(holder)]

  // Bea's word is what keeps Jury from holding statuses by its contents.
  text = "Rider,Mill,Finish,{heading}\nAnn,20:00,40:00,{remark}\nBea,20:00,40:30,Fin (flat)"
  choices = choices_for(text, if holder == :chosen { [("Jury", :status)] } else { [] })
  words = model_words(scraps)
  first = words.first() else ""
  is_status = first is "DNF" | "DNS" | "DSQ" | "DQ" | "OTL" | "ABD"
  expect places_in(text, choices)
    == if is_status and holder != :spare { "1 {first}" } else { "1 2" }

  is_other = not is_status and words.any(word => word is not "OK" | "FIN")
  quoted: List<Text> = match holder {
    :status => [if is_other { remark } else { "Fin (flat)" }]
    :spare if is_status => [remark]
    else => []
  }

  notes = notes_in(text, choices).filter(note => note.contains("puts nobody out"))
  expect notes.size == quoted.size and quoted.all(cell => notes[0].contains("“{cell}”"))

  // The editor lists the column as Status once it has one.
  expect (list_columns(text, choices)[3].purpose == :status)
    == (holder == :chosen or (is_status and holder != :spare))
}
