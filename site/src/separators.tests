// Generated sheets, with one more line that's typed into them.
import ./choices { Choice, Choices }
import ./editing { lasting_choices, list_columns }
import ./helpers/reading { notes_in, problems_in, race_in, tally_in }
import ./helpers/sheets { Between }
import ./race { Checkpoint, Race, Rider }
import ./sheet { read_sheet }

type Title = untitled | plain | dated | placed | timed
type Passed = Int where 0 <= it <= 3

// Each rider has this many times. `has_list` if their lines end with a cell that lists their laps.
data Sheet {
  between: Between,
  title: Title,
  riders: List<Passed>,
  has_tenths: Bool,
  has_list: Bool,
}

fn Sheet.line(self, cells: [Text]) -> Text {
  cells
    .map(cell => if cell.contains(@between.text) { "\"{cell}\"" } else { cell })
    .join(@between.text)
}

fn Sheet.rider_line(self, name: Text, passed: Passed) -> Text {
  times = List.filled_by(passed, at => "{at + 1}0:00{if @has_tenths { ",5" } else { "" }}")
  laps: List<Text> = if @has_list and passed == 3 { ["9:00, 9:01, 9:02, 9:03, 9:04"] } else { [] }
  @line([name] + times + laps)
}

const headings: List<Text> = ["Rider", "Mill", "Finish", "GC", "Laps"]

const titles: List<Text> = [
  "",
  "Spring Classic",
  "Spring Classic, 12 April",
  "Spring Classic, Ghent, 12 April",
  "Spring Classic, 10:00",
]

fn Sheet.lines(self) -> List<Text> {
  [@line([titles[Int(@title)]]), @line(headings)]
    + List.filled_by(@riders.size, at => @rider_line("Lee, Ann {at}", @riders[at]))
}

const chosen = Choices {
  columns: [
    Choice { column: 1, heading: "Mill", purpose: :checkpoint },
    Choice { column: 2, heading: "Finish", purpose: :checkpoint },
    Choice { column: 3, heading: "GC", purpose: :ignored },
    Choice { column: 4, heading: "Laps", purpose: :ignored },
  ],
}

type Typed = rider | subheading | other_marks | quoted

test "a line that's typed anywhere costs no choice, and leaves the other lines as they were" (
  sheet: Sheet,
  typed: Typed,
  place: u8,
) {
  lines = sheet.lines()
  at = Int(place) % (lines.size + 1)
  line: Text = match typed {
    :rider => sheet.rider_line("Fox, Di", 3)
    :subheading => "Women, 40+, 10:00"
    :other_marks => "Women; 40+ | Elite"
    :quoted => "\"Fox, Di\""
  }

  for length in 0..=line.size {
    text = (lines[..at] + ["{line[..length]}"] + lines[at..]).join("\n")
    expect lasting_choices(text, chosen) == chosen

    // Above the headings, a line of two cells is taken for them.
    if at < 2 { continue }
    expect list_columns(text, chosen).map(column => column.heading) == headings
    if sheet.riders.is_empty() { continue }
    match read_sheet(text, chosen) {
      :readable(race, _) => {
        expect race.riders.filter(rider => rider.name.starts_with("Lee"))
          == race_in(lines.join("\n"), chosen).riders
      }

      // A quote mark that isn't closed runs on, so a later line may be blamed for it.
      :faulty(problems) => {
        expect line[..length].count("\"") % 2 == 1
          or problems.map(problem => problem.line) == [at + 1]
      }
    }
  }
}

test "wrapped headings are found below a title that has other separators" {
  title = each("Spring Classic, Ghent, 12 April", "Spring Classic | Ghent | 12 April")
  text = "{title}\nRider#\"Mill\nkm 20\"#\"Finish\nkm 40\"\nLee, Ann#20:00#40:00"
  expect race_in(text.replace("#", each("\t", ";"))).riders[0].name == "Lee, Ann"
}

test "a cell that lists times doesn't decide how the sheet is split" {
  laps = "9:00#9:01#9:02#9:03#9:04".replace("#", each(";", "|"))
  text = "Rider,Mill,Finish,Laps\nAnn,20:00,40:00,{laps}\nBea,20:00,DNF,{laps}"
  expect race_in(text).riders.map(rider => rider.name) == ["Ann", "Bea"]
}

test "a sheet with too few columns, or no headings, is still split so as to say so" {
  between = each(Between.all).text
  expect list_columns("Rider{between}Time\nAnn{between}1:00", Choices {}).size == 2
  expect problems_in("Lee, Ann{between}1:00{between}2:00")[0].contains("should name the columns")
}

test "a sheet may be separated by tabs, commas or semicolons" {
  text = "Bib|Rider|Team|Mill km 20|Finish km 50\r\n7| Zoë Li |Tern|30:00|1:15:00\r\n"
  expect race_in(text.replace("|", each("\t", ",", ";"))) == Race {
    checkpoints: [Checkpoint { name: "Mill", km: 20.0 }, Checkpoint { name: "Finish", km: 50.0 }],
    riders: [Rider { name: "Zoë Li", team: "Tern", marks: [:timed(1_800_000), :timed(4_500_000)] }],
  }
}

test "a line with a comma and no times doesn't upset a sheet of “Last, First” names" {
  line = each("Fox, Di", "Women, 40+")
  text = "Rider|Mill|Finish\nLee, Ann|20:00|40:00\n{line}\nRoy, Bea|20:00|40:30".replace(
    "|",
    each("\t", ";"),
  )
  expect race_in(text).riders.map(rider => rider.name) == ["Lee, Ann", line, "Roy, Bea"]
  expect tally_in(text) == "2 finished, 1 missing"
  expect notes_in(text)
    == ["{line} has no time and no word such as DNS, so that line counts as a missing rider."]
}
