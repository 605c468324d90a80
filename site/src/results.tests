import ./helpers { story_in }
import ./words { headline }

type Word = dsq | dq | otl | dnf | dns | abd

// There are few times to choose from, so that riders often tie.
type Seconds = Int where 0 <= it <= 3
data Entrant { word: Word?, is_under_pos: Bool, mill: Seconds, finish: Seconds? }

fn sheet_of(entrants: [Entrant]) -> Text {
  var text = "Pos,Rider,Mill,Finish,Status\n,Ann,20:00,40:02,"
  for number, entrant in entrants {
    word = entrant.word?.name else ""
    (pos, status) = if entrant.is_under_pos { (word, "") } else { ("", word) }
    finish = entrant.finish.map(seconds => "40:0{seconds}") else ""
    text += "\n{pos},Rider {number},20:0{entrant.mill},{finish},{status}"
  }

  text
}

test "the places are those of the same race without the riders who have a status" (
  entrants: List<Entrant>,
) {
  places = results(story_in(sheet_of(entrants))).filter_map(line => line.position)
  without = sheet_of(entrants.filter(entrant => entrant.word is none))
  expect places == results(story_in(without)).filter_map(line => line.position)
}

test "the placed riders come first, then finishers with a status, and then the rest" (
  entrants: List<Entrant>,
) {
  all = [Entrant { word: none, is_under_pos: false, mill: 0, finish: 2 }] + entrants
  keys = results(story_in(sheet_of(entrants))).map(line => {
    entrant = all[line.rider]
    finish = entrant.finish else return (2, entrant.mill, line.rider)
    (if entrant.word is none { 0 } else { 1 }, finish, line.rider)
  })

  expect keys == keys.sorted()
}

test "the headline never names a rider without their status" (entrants: List<Entrant>) {
  said = headline(story_in(sheet_of(entrants))).replace(",", " ")
  for number, entrant in entrants {
    if not said.contains("Rider {number} ") { continue }
    mark = entrant.word.map(word => "({word.name.upper_ascii()})")
    expect said.contains("Rider {number} {mark else "("}") == (mark is not none)
  }
}

test "a rider with a zero on the way shares a place, and one with a zero at the end has none" {
  story = story_in(
    "Rider,Start,Mill,Dike,Finish\nAnn,0:00,20:00,0:00,40:00\nBea,0:00,00:00:00,0:00,40:00\n"
      + "Cy,0:00,20:00,0:00,0:00"
  )
  expect results(story).map(line => line.position) == [1, 1, none]
  expect story.stages[1].places[1] == :missing and story.stages[2].places[2] == :missing
}
