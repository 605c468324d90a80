import ./helpers/reading { choices_for, story_in, tally_in }
import ./helpers/sheets { Word }
import ./results { results }

// A rider passes this many of the three checkpoints. Any words are in the cells after that.
type Passed = Int where 0 <= it <= 3
data Entrant { status: Word?, passed: Passed, words: (Word?, Word?, Word?) }

fn Entrant.later_words(self) -> List<Word?> { [@words.0, @words.1, @words.2][@passed..] }

// A slow model of a Place. Everybody who finishes does so on the same time.
fn model_place(entrant: Entrant) -> Text {
  for word in [entrant.status] + entrant.later_words() {
    if word is some(written) { return written.name.upper_ascii() }
  }

  if entrant.passed == 3 { "1" } else { "missing" }
}

test "the Places and the tally are those of a slow model" (first: Entrant, others: List<Entrant>) {
  entrants = [first] + others
  var text = "Rider,A,B,C,Status"
  for number, entrant in entrants {
    times = List.filled_by(entrant.passed, at => "{at + 1}:00")
    words: List<Text> = (entrant.later_words() + [entrant.status]).map(word => word?.name else "")
    text += "\nRider {number},{(times + words).join(",")}"
  }

  choices = choices_for(text, [("A", :checkpoint), ("B", :checkpoint), ("C", :checkpoint)])
  lines = results(story_in(text, choices))
  places = entrants.map(model_place)
  expect places == lines.sorted_by(line => line.rider).map(line => "{line.word else "1"}")

  counted = places.map(place => place.replace("ABD", "DNF").replace("DQ", "DSQ"))
  var parts: List<Text> = ["{counted.count(place => place == "1")} finished"]
  for word in ["DNF", "DNS", "DSQ", "OTL", "missing"] {
    if counted.has(word) { parts.push("{counted.count(place => place == word)} {word}") }
  }

  expect tally(lines) == parts.join(", ")
}

test "a thousand has a comma, as it does in the headline" {
  text = "Rider,A,B{"\nAnn,1:00,2:00\nBea,1:00,DNF".repeat(1000)}"
  expect tally_in(text) == "1,000 finished, 1,000 DNF"
}
