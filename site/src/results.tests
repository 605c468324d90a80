import ./choices { Choices }
import ./helpers/reading { choices_for, places_in, story_in, tally_in }
import ./helpers/sheets { Word, windy_day }
import ./words { headline }

// There are few times to choose from, so that riders often tie.
type Seconds = Int where 0 <= it <= 3
data Entrant { word: Word?, is_under_pos: Bool, mill: Seconds, finish: Seconds? }

fn sheet_of(entrants: [Entrant]) -> Text {
  var text = "Pos,Rider,Mill,Finish,Status\n,Ann,20:00,40:02,"
  for number, entrant in entrants {
    word = entrant.word?.name else ""
    (pos, status) = if entrant.is_under_pos { (word, "") } else { ("", word) }
    finish = entrant.finish.map(seconds => "40:0{seconds}") else ""
    text += "\n{pos},Rider {number},20:0{entrant.mill},{finish},{status}"
  }

  text
}

test "the places are those of the same race without the riders who have a status" (
  entrants: List<Entrant>,
) {
  places = results(story_in(sheet_of(entrants))).filter_map(line => line.position)
  without = sheet_of(entrants.filter(entrant => entrant.word is none))
  expect places == results(story_in(without)).filter_map(line => line.position)
}

test "the placed riders come first, then finishers with a status, and then the rest" (
  entrants: List<Entrant>,
) {
  all = [Entrant { word: none, is_under_pos: false, mill: 0, finish: 2 }] + entrants
  keys = results(story_in(sheet_of(entrants))).map(line => {
    entrant = all[line.rider]
    finish = entrant.finish else return (2, entrant.mill, line.rider)
    (if entrant.word is none { 0 } else { 1 }, finish, line.rider)
  })

  expect keys == keys.sorted()
}

test "the headline never names a rider without their status" (entrants: List<Entrant>) {
  said = headline(story_in(sheet_of(entrants))).replace(",", " ")
  for number, entrant in entrants {
    if not said.contains("Rider {number} ") { continue }
    mark = entrant.word.map(word => "({word.name.upper_ascii()})")
    expect said.contains("Rider {number} {mark else "("}") == (mark is not none)
  }
}

test "a rider with a zero on the way shares a place, and one with a zero at the end has none" {
  story = story_in(
    "Rider,Start,Mill,Dike,Finish\nAnn,0:00,20:00,0:00,40:00\nBea,0:00,00:00:00,0:00,40:00\n"
      + "Cy,0:00,20:00,0:00,0:00"
  )
  expect results(story).map(line => line.position) == [1, 1, none]
  expect story.stages[1].situations[1] == :missing and story.stages[2].situations[2] == :missing
}

test "a rider with no number has the word on their line, in capitals" {
  expect results(story_in(windy_day)).map(line => line.rider) == [0, 1, 2, 3, 4, 5, 6]
  expect places_in(windy_day) == "1 2 DSQ OTL DNF DNF DNS"
  expect tally_in(windy_day) == "2 finished, 2 DNF, 1 DNS, 1 DSQ, 1 OTL"
}

test "ABD and DQ are shown as they're written, and counted as DNF and DSQ" {
  text = "Rider,Mill,Finish\nAnn,20:00,40:00\nBea,20:00,abd\nCy,20:01,DNF\nDee,20:02,DQ"
  expect places_in(text) == "1 ABD DNF DQ"
  expect tally_in(text) == "1 finished, 2 DNF, 1 DSQ"
}

test "a status goes before a checkpoint's word, and an earlier checkpoint's before a later one's" {
  text = "Rider,Mill,Bridge,Finish,Remarks\nAnn,20:00,40:00,1:00:00,\nBea,20:00,DNF,,DSQ\n"
    + "Cy,DNS,DNF,DNF,"
  expect places_in(text) == "1 DSQ DNS"
  expect tally_in(text) == "1 finished, 1 DNS, 1 DSQ"
  ignoring = choices_for(text, [("Remarks", :ignored)])
  expect places_in(text, ignoring) == "1 DNF DNS"
  expect tally_in(text, ignoring) == "1 finished, 1 DNF, 1 DNS"
}

test "a finish time's word is the last, wherever its column is" {
  text = "Rider,Total,Mill,Dike\nAnn,59:00,20:00,40:00\nBea,OTL,20:00,40:00\nCy,DSQ,20:00,DNF"
  expect places_in(text, choices_for(text, [("Total", :finish)])) == "1 OTL DNF"
}

test "a race may have no finishers" {
  text = "Rider,Start,Mill,Finish\nAnn,0:00,20:00,DNF\nBea,0:00,DNF,"
  choices = choices_for(text, [("Finish", :checkpoint)])
  expect places_in(text, choices) == "DNF DNF"
  expect tally_in(text, choices) == "0 finished, 2 DNF"
}

test "a missed finish alone doesn't make a rider a DNF" {
  text = "Rider,Team,Mill,Finish\nAnn,,20:00,40:00\nBea,ABD,20:00,{each("", "-", "?", "0:00")}\n"
    + "Cy,,20:01,DNF"
  expect places_in(text) == "1 missing DNF"
  expect tally_in(text) == "1 finished, 1 DNF, 1 missing"
}

test "a status is the Place of a rider whose last lap went unused" {
  text = "Rider,Status,A,B\nAnn,,20:00,20:00\nBea,otl,,20:00\nCy,,,20:00"
  expect places_in(text, Choices { timing: :lap_times }) == "1 OTL missing"
}
