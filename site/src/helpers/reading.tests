// Reads a sheet with some choices, and gives back what the page would make of it.
import ../choices { Choice, Choices, Timing }
import ../columns { Purpose }
import ../race { Race, second }
import ../results { Line, results }
import ../sheet { read_sheet }
import ../story { Story, tell }
import ../tally { tally }
import ../words { standing }

pub const as_laps = Choices { timing: :lap_times }

// Makes choices by their headings, which are on the first line, between commas.
pub fn choices_for(text: Str, purposes: [(Str, Purpose)], timing: Timing = :race_times) -> Choices {
  headings = text.lines()[0].split(',').list()
  columns = purposes.map(((heading, purpose)) => {
    Choice {
      column: headings.find(heading) else panic("no column is headed {heading}"),
      heading,
      purpose,
    }
  })

  Choices { columns, timing }
}

pub fn race_in(text: Str, choices: Choices = Choices {}) -> Race {
  :readable(race, _) =
    read_sheet(text, choices) else panic("{problems_in(text, choices).join("\n")}")
  race
}

// The story of a sheet, with a gap of 10 seconds.
pub fn story_in(text: Str, choices: Choices = Choices {}) -> Story {
  tell(race_in(text, choices), 10 * second)
}

pub fn notes_in(text: Str, choices: Choices = Choices {}) -> List<Text> {
  if read_sheet(text, choices) is :readable(_, notes) { notes } else { ["faulty"] }
}

pub fn problems_in(text: Str, choices: Choices = Choices {}) -> List<Text> {
  :faulty(problems) = read_sheet(text, choices) else return []
  problems.map(problem => "{problem.line}: {problem.message}")
}

// The checkpoints' names, with a star on those that are flagged. Then each rider's place, name and
// standings, in the sheet's order.
pub fn table_in(text: Str, choices: Choices = Choices {}) -> List<Text> {
  story = story_in(text, choices)
  names = List.filled_by(story.stages.size, at => {
    "{story.race.checkpoints[at].name}{if story.flags[at] is none { "" } else { "*" }}"
  })

  var table: List<Text> = [names.join("|")]
  for line in results(story).sorted_by(it => it.rider) {
    standings = story.stages.map(stage => standing(stage, line.rider))
    table.push("{place_of(line)}|{line.name}|{standings.join("|")}")
  }

  table
}

// The Place column, from the top of the table down.
pub fn places_in(text: Str, choices: Choices = Choices {}) -> Text {
  results(story_in(text, choices)).map(place_of).join(" ")
}

fn place_of(line: Line) -> Text {
  "{line.position.map(position => "{position}") else ""}{line.word else ""}"
}

pub fn tally_in(text: Str, choices: Choices = Choices {}) -> Text {
  tally(results(story_in(text, choices)))
}
