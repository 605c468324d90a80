// Sheets as timers export them, and ways to read them back, which tests share.
import ./choices { Choice, Choices, Timing }
import ./columns { Purpose }
import ./helpers { story_in }
import ./race { Race }
import ./results { results }
import ./sheet { read_sheet }
import ./words { standing }

pub const finish_first = """
  Pos,Bib,First,Last,Time,Gap,Mill,Club
  1,11,Ann,Lee,2:00:00,,40:00,1:20:00
  2,12,Ann,Roy,2:00:30,+0:30,40:01,1:20:11
  DNF,13,Cy,Diaz,,,40:02,
  """

pub const dead_mat = "Bib,Start,Mill,Dike,Finish\n11,0:00,20:00,,1:00:00\n12,0:00,,DNF,"

pub const rising_laps = """
  Rider,Lap 1,Lap 2,Lap 3
  Ann,20:00,20:30,21:00
  Bea,20:40,20:45,21:00
  Cy,20:00,21:25,21:30
  """

pub const short_rides = """
  Pos,Rider,Total,Lap 1,Lap 2,Lap 3
  1,Ann,1:00:00,20:00,20:00,20:00
  2,Bea,1:00:30,20:00,20:00,20:30
  3,Cy,50:00,25:00,25:00,
  4,Di,52:05,26:00,26:00,
  DNF,Ed,21:00,21:00,,
  """

pub const windy_day = """
  Rider,Status,Mill,Bridge,Finish
  Ann,,20:00,40:00,1:00:00
  Bea,,20:00,40:00,1:00:30
  Cy,DSQ,20:00,40:00,59:00
  Dee,,20:00,40:05,otl
  Eve,DNF,20:00,,
  Fay,,20:01,DNF,
  Gus,DNS,,,
  """

pub const as_laps = Choices { timing: :lap_times }

// Makes choices by their headings, which are on the first line, between commas.
pub fn choosing(text: Str, purposes: [(Str, Purpose)], timing: Timing = :race_times) -> Choices {
  headings = text.lines()[0].split(',').list()
  columns = purposes.map(((heading, purpose)) => {
    Choice {
      column: headings.find(heading) else panic("no column is headed {heading}"),
      heading,
      purpose,
    }
  })

  Choices { columns, timing }
}

pub fn race_in(text: Str, choices: Choices = Choices {}) -> Race {
  :readable(race, _) =
    read_sheet(text, choices) else panic("{problems_in(text, choices).join("\n")}")
  race
}

pub fn notes_in(text: Str, choices: Choices = Choices {}) -> List<Text> {
  if read_sheet(text, choices) is :readable(_, notes) { notes } else { ["faulty"] }
}

pub fn problems_in(text: Str, choices: Choices = Choices {}) -> List<Text> {
  :faulty(problems) = read_sheet(text, choices) else return []
  problems.map(problem => "{problem.line}: {problem.message}")
}

// The checkpoints' names, with a star on those that are flagged. Then each rider's place, name and
// standings, in the sheet's order.
pub fn table_in(text: Str, choices: Choices = Choices {}) -> List<Text> {
  story = story_in(text, choices)
  names = List.filled_by(story.stages.size, at => {
    "{story.race.checkpoints[at].name}{if story.flags[at] is none { "" } else { "*" }}"
  })

  var table: List<Text> = [names.join("|")]
  for line in results(story).sorted_by(it => it.rider) {
    place: Text = if line.position is some(position) { "{position}" } else { line.word else "" }
    table.push(
      "{place}|{line.name}|{story.stages.map(stage => standing(stage, line.rider)).join("|")}"
    )
  }

  table
}

// Ann rides 1:30 on every lap, and so does Bea after her first.
pub fn many_laps(laps: Int, beas_first: Str) -> Text {
  headings = List.filled_by(laps, lap => "Lap {lap + 1}").join(",")
  "Rider,{headings}\nAnn{",1:30".repeat(laps)}\nBea,{beas_first}{",1:30".repeat(laps - 1)}"
}
