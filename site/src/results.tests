import unicode
import ./choices { Choices }
import ./columns { Purpose }
import ./editing { list_columns }
import ./helpers/reading {
  choices_for, notes_in, places_in, problems_in, story_in, table_in, tally_in,
}
import ./helpers/sheets { Word, windy_day }
import ./words { headline }

// There are few times to choose from, so that riders often tie.
type Seconds = Int where 0 <= it <= 3
data Entrant { word: Word?, is_under_pos: Bool, mill: Seconds, finish: Seconds? }

fn sheet_of(entrants: [Entrant]) -> Text {
  var text = "Pos,Rider,Mill,Finish,Status\n,Ann,20:00,40:02,"
  for number, entrant in entrants {
    word = entrant.word?.name else ""
    (pos, status) = if entrant.is_under_pos { (word, "") } else { ("", word) }
    finish = entrant.finish.map(seconds => "40:0{seconds}") else ""
    text += "\n{pos},Rider {number},20:0{entrant.mill},{finish},{status}"
  }

  text
}

test "the places are those of the same race without the riders who have a status" (
  entrants: List<Entrant>,
) {
  places = results(story_in(sheet_of(entrants))).filter_map(line => line.position)
  without = sheet_of(entrants.filter(entrant => entrant.word is none))
  expect places == results(story_in(without)).filter_map(line => line.position)
}

test "the placed riders come first, then finishers with a status, and then the rest" (
  entrants: List<Entrant>,
) {
  all = [Entrant { word: none, is_under_pos: false, mill: 0, finish: 2 }] + entrants
  keys = results(story_in(sheet_of(entrants))).map(line => {
    entrant = all[line.rider]
    finish = entrant.finish else return (2, entrant.mill, line.rider)
    (if entrant.word is none { 0 } else { 1 }, finish, line.rider)
  })

  expect keys == keys.sorted()
}

test "the headline never names a rider without their status" (entrants: List<Entrant>) {
  said = headline(story_in(sheet_of(entrants))).replace(",", " ")
  for number, entrant in entrants {
    if not said.contains("Rider {number} ") { continue }
    mark = entrant.word.map(word => "({word.name.upper_ascii()})")
    expect said.contains("Rider {number} {mark else "("}") == (mark is not none)
  }
}

test "a rider with a zero on the way shares a place, and one with a zero at the end has none" {
  story = story_in(
    "Rider,Start,Mill,Dike,Finish\nAnn,0:00,20:00,0:00,40:00\nBea,0:00,00:00:00,0:00,40:00\n"
      + "Cy,0:00,20:00,0:00,0:00"
  )
  expect results(story).map(line => line.position) == [1, 1, none]
  expect story.stages[1].places[1] == :missing and story.stages[2].places[2] == :missing
}

test "a rider with no number has the word on their line, in capitals" {
  expect results(story_in(windy_day)).map(line => line.rider) == [0, 1, 2, 3, 4, 5, 6]
  expect places_in(windy_day) == "1 2 DSQ OTL DNF DNF DNS"
  expect tally_in(windy_day) == "2 finished, 2 DNF, 1 DNS, 1 DSQ, 1 OTL"
}

test "ABD and DQ are shown as they're written, and counted as DNF and DSQ" {
  text = "Rider,Mill,Finish\nAnn,20:00,40:00\nBea,20:00,abd\nCy,20:01,DNF\nDee,20:02,DQ"
  expect places_in(text) == "1 ABD DNF DQ"
  expect tally_in(text) == "1 finished, 2 DNF, 1 DSQ"
}

test "a status goes before a checkpoint's word, and an earlier checkpoint's before a later one's" {
  text = "Rider,Mill,Bridge,Finish,Remarks\nAnn,20:00,40:00,1:00:00,\nBea,20:00,DNF,,DSQ\n"
    + "Cy,DNS,DNF,DNF,"
  expect places_in(text) == "1 DSQ DNS"
  expect tally_in(text) == "1 finished, 1 DNS, 1 DSQ"
  ignoring = choices_for(text, [("Remarks", :ignored)])
  expect places_in(text, ignoring) == "1 DNF DNS"
  expect tally_in(text, ignoring) == "1 finished, 1 DNF, 1 DNS"
}

test "a finish time's word is the last, wherever its column is" {
  text = "Rider,Total,Mill,Dike\nAnn,59:00,20:00,40:00\nBea,OTL,20:00,40:00\nCy,DSQ,20:00,DNF"
  expect places_in(text, choices_for(text, [("Total", :finish)])) == "1 OTL DNF"
}

test "a race may have no finishers" {
  text = "Rider,Start,Mill,Finish\nAnn,0:00,20:00,DNF\nBea,0:00,DNF,"
  choices = choices_for(text, [("Finish", :checkpoint)])
  expect places_in(text, choices) == "DNF DNF"
  expect tally_in(text, choices) == "0 finished, 2 DNF"
}

test "a missed finish alone doesn't make a rider a DNF" {
  text = "Rider,Team,Mill,Finish\nAnn,,20:00,40:00\nBea,ABD,20:00,{each("", "-", "?", "0:00")}\n"
    + "Cy,,20:01,DNF"
  expect places_in(text) == "1 missing DNF"
  expect tally_in(text) == "1 finished, 1 DNF, 1 missing"
}

test "a status is the Place of a rider whose last lap went unused" {
  text = "Rider,Status,A,B\nAnn,,20:00,20:00\nBea,otl,,20:00\nCy,,,20:00"
  expect places_in(text, Choices { timing: :lap_times }) == "1 OTL missing"
}

const with_reasons = """
  Rider,Mill,Finish,Remarks
  Ann,20:00,40:00,DSQ (drafting)
  Bea,20:00,40:30,
  Cy,20:00,,DNF - crash
  Di,20:00,40:40,(dq)
  Ed,20:00,40:50,Waited after the DNF
  Fay,20:00,,Abdominal pain
  """

test "a status may come with a reason, and the Place is its word alone" {
  (text, purposes): (Text, List<(Str, Purpose)>) =
    each((with_reasons, []), (with_reasons.replace("Remarks", "Jury"), [("Jury", :status)]))
  choices = choices_for(text, purposes)
  expect table_in(text, choices)[1..] == [
    "DSQ|Ann|+0:00|+0:00",
    "1|Bea|+0:00|+0:30",
    "DNF|Cy|+0:00|out",
    "DQ|Di|+0:00|+0:40",
    "2|Ed|+0:00|+0:50",
    "missing|Fay|+0:00|missing",
  ]

  expect tally_in(text, choices) == "2 finished, 1 DNF, 2 DSQ, 1 missing"
  expect headline(story_in(text, choices)).contains("Ann (DSQ) led")
  expect notes_in(text, choices).size == 1
}

test "outside a column of statuses it gets a note, and at a checkpoint it's refused" {
  text = with_reasons.replace("Remarks", "Jury")
  expect tally_in(text) == "4 finished, 2 missing"
  expect notes_in(text)[1..] == [
    "Jury isn’t read as a status, so “DSQ (drafting)” there puts nobody out. "
      + "If it is one, head it “Status”.",
  ]

  expect problems_in("Rider,Mill,Finish\nAnn,20:00,40:00\nCy,20:00,DNF - crash")[0]
    .starts_with("3: Cy at Finish: “DNF - crash” isn’t a time.")
}

test "another word under Status puts nobody out, and a note says so" {
  text = "Rider,Mill,Finish,Status\nAnn,20:00,40:00,OK\nBea,20:00,40:30,Disqualified"
  expect tally_in(text) == "2 finished"
  expect notes_in(text)[1..] == [
    "Under Status, “Disqualified” puts nobody out. "
      + "To do that, begin it with DNF, DNS, DSQ, DQ, OTL or ABD.",
  ]

  expect notes_in(text.replace("OK", each("Finished", "fin.", "n/a", "12"))) == notes_in(text)
  expect notes_in(text, choices_for(text, [("Status", :ignored)])).size == 1
}

// What a jury's remark is made of.
table Scrap | text: Str | has_letters: Bool {
  dsq       | "DSQ"     | true
  dq        | "dq"      | true
  dnf       | "Dnf"     | true
  dns       | "DNS"     | true
  otl       | "otl"     | true
  abd       | "Abd"     | true
  ok        | "OK"      | true
  fin       | "Fin"     | true
  crash     | "crash"   | true
  accent    | "ó"       | true
  space     | " "       | false
  hard_gap  | "\u{a0}"  | false
  bracket   | "("       | false
  dash      | "–"       | false
  stop      | "."       | false
  digit     | "2"       | false
}

// A slow model of a remark's runs of letters, in capitals.
fn model_words(scraps: [Scrap]) -> List<Text> {
  spaced = scraps.map(scrap => if scrap.has_letters { scrap.text.upper_ascii() } else { " " })
  spaced.join("").words().list().map(word => "{word}")
}

type Holder = status | remarks | chosen | spare

test "a remark takes away a place just if its first word says so, and else a note may quote it" (
  scraps: List<Scrap>,
  holder: Holder,
) {
  remark = unicode.trim(scraps.map(scrap => scrap.text).join(""))
  heading = ["Status", "Remarks", "Jury", "Jury"][Int(holder)]

  // Bea's word is what keeps Jury from holding statuses by its contents.
  text = "Rider,Mill,Finish,{heading}\nAnn,20:00,40:00,{remark}\nBea,20:00,40:30,Fin (flat)"
  choices = choices_for(text, if holder == :chosen { [("Jury", :status)] } else { [] })
  words = model_words(scraps)
  first = words.first() else ""
  is_status = first is "DNF" | "DNS" | "DSQ" | "DQ" | "OTL" | "ABD"
  expect places_in(text, choices)
    == if is_status and holder != :spare { "1 {first}" } else { "1 2" }

  is_other = not is_status and words.any(word => word is not "OK" | "FIN")
  quoted: List<Text> = match holder {
    :status => [if is_other { remark } else { "Fin (flat)" }]
    :spare if is_status => [remark]
    else => []
  }

  notes = notes_in(text, choices).filter(note => note.contains("puts nobody out"))
  expect notes.size == quoted.size and quoted.all(cell => notes[0].contains("“{cell}”"))

  // The editor lists the column as Status once it has one.
  expect (list_columns(text, choices)[3].purpose == :status)
    == (holder == :chosen or (is_status and holder != :spare))
}

test "under Status, a star is no word, and doesn't hide the one after it" {
  text = "Rider,Mill,Finish,Status\nAnn,20:00,40:00,★\nBea,20:00,40:30,DSQ"
  expect table_in(text)[1..] == ["1|Ann|+0:00|+0:00", "DSQ|Bea|+0:00|+0:30"]
  expect notes_in(text) == ["Not used as checkpoints: Status."]
  starred = text.replace("★", "★DQ")
  expect places_in(starred) == "DQ DSQ" and tally_in(starred) == "0 finished, 2 DSQ"
}

test "one line can have words under Pos, at a failed mat and at a checkpoint" {
  text = """
    Pos|Rider|Mill|Dike|Bridge|Dunes|Finish
    1|Lee, Ann|20:00,5||40:00||1:20:00
    OTL|Roy, Bea|20:01|||DNF|
    |Fox, Di|20:30|DNS||DSQ|
    """
  expect table_in(text) == [
    "Mill|Bridge|Finish",
    "1|Lee, Ann|+0:00|+0:00|+0:00",
    "OTL|Roy, Bea|+0:00.5|missing|out",
    "DNS|Fox, Di|+0:29.5|out|out",
  ]

  expect tally_in(text) == "1 finished, 1 DNS, 1 OTL"
}
