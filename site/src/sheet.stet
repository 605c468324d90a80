// Reads the times that an organizer pastes: a line of headings, and then a line for each rider.
import ./cells { Cell, read_gap, read_status }
import ./choices { Choices }
import ./columns { is_unknown_status }
import ./course_cells { CourseCells, cells_without_stops, written_marks }
import ./header { Header, read_header }
import ./laps { stop_seconds }
import ./race { Race, Rider }
import ./rider_line { is_only_out_by_word, is_read_from, is_sound, read_rider }
import ./rows { Problem, Row, read_rows, without_titles }
import ./words { listed }

// A note tells the organizer of something that the page decided for them.
pub type Reading = readable(race: Race, notes: List<Text>) | faulty(problems: List<Problem>)

pub fn read_sheet(text: Str, choices: Choices = Choices {}) -> Reading {
  claim if result is :readable(race, _) {
    read_rows(text) returns rows and is_race_of(race, without_titles(rows), choices)
  }

  claim if read_rows(text) returns rows and is_sound_sheet(without_titles(rows), choices) {
    result is :readable(_, _)
  }

  read_race(without_titles(read_rows(text)), choices) catch problem { :faulty([problem]) }
}

// This fails at a problem with the whole sheet, but collects those of the riders.
fn read_race(rows: [Row], choices: Choices) -> Reading {
  claim (succeeds and result is :readable(_, _)) == is_sound_sheet(rows, choices)
  claim if succeeds and result is :readable(race, _) { is_race_of(race, rows, choices) }

  header = read_header(rows, choices)
  CourseCells { cells, stops } = cells_without_stops(header, rows[1..])
  var riders = List<Rider>(), problems = List<Problem>()
  for done, row in rows[1..] {
    invariant problems.is_empty()
      == every number in 1..done + 1 { is_sound(header, rows[number], cells[number - 1]) }
    invariant riders.size + problems.size == done
    invariant if problems.is_empty() {
      every number, rider in riders {
        is_read_from(rider, header, rows[number + 1], cells[number])
          and is_only_out_by_word(rider, header, rows[number + 1])
      }
    }

    rider = read_rider(header, row, cells[done]) catch problem {
      problems.push(problem)
      continue
    }

    riders.push(rider)
  }

  if not problems.is_empty() { return :faulty(problems) }
  race = Race { checkpoints: header.checkpoints(), riders }
  :readable(race, notes_on(header, rows[1..], cells, stops, race))
}

fn notes_on(
  header: Header,
  rows: [Row],
  cells: [List<Cell>],
  stops: [Bool],
  race: Race,
) -> List<Text> {
  var notes = List<Text>()
  unused = (header.columns(:status) + header.columns(:ignored))
    .filter(column => header.headings[column] != "")
    .sorted()
  if not unused.is_empty() {
    notes.push(
      "Not used as checkpoints: {unused.map(column => header.heading(column)).join(", ")}."
    )
  }

  var stopped = List<Text>(), cut_short = List<Text>(), unseen = List<Text>()
  for number, rider in race.riders {
    if stops[number] { stopped.push(rider.name) }
    if written_marks(cells[number]).count(mark => mark is :timed(_))
        > rider.marks.count(mark => mark is :timed(_)) {
      cut_short.push(rider.name)
    } else if rider.marks.all(mark => mark == :blank) {
      unseen.push(rider.name)
    }
  }

  if not stopped.is_empty() {
    notes.push(
      "For {listed(stopped)}, the Finish time is within {stop_seconds} seconds of the sum of their "
        + "laps. It only says when they stopped, so it counts as missed."
    )
  }

  if not cut_short.is_empty() {
    notes.push(
      "After a missed lap the sum is unknown, so the later laps of {listed(cut_short)} went unused."
    )
  }

  for column in header.columns(:ignored) {
    if header.is_chosen(column) { continue }
    row = rows.first_where(it => read_status(it.cell(column)) is not none) else continue
    notes.push(
      "{header.heading(column)} isn’t read as a status, so “{row.cell(column)}” there puts nobody "
        + "out. If it is one, head it “Status”."
    )
  }

  for column in header.columns(:status) {
    if header.headings[column].lower_ascii() != "status" { continue }
    row = rows.first_where(it => is_unknown_status(it.cell(column))) else continue
    notes.push(
      "Under {header.heading(column)}, “{row.cell(column)}” puts nobody out. "
        + "To do that, begin it with DNF, DNS, DSQ, DQ, OTL or ABD."
    )
  }

  // A full time here is refused. A gap can't be, since sheets that have one there already open.
  for column in header.columns(:name) + header.columns(:team) {
    row = rows.first_where(it => read_gap(it.cell(column)) is not none) else continue
    notes.push(
      "Under {header.heading(column)}, “{row.cell(column)}” on line {row.line} isn’t read as a gap. "
        + "Look for a cell that’s left out."
    )
  }

  zeros = race.riders.filter(rider => rider.marks[0] == :timed(0)).map(rider => rider.name)
  if 0 < 2 * zeros.size < race.riders.count(rider => rider.marks[0] is :timed(_)) {
    notes.push(
      "At {header.heading(header.course()[0])}, zero is taken as the time of "
        + "{listed(zeros)}. Empty the cell if the time was missed."
    )
  }

  // A subheading or a footer looks just like a rider whose chip failed.
  if not unseen.is_empty() {
    (have, outcome) = if unseen.size == 1 {
      ("has", "that line counts as a missing rider")
    } else {
      ("have", "they count as missing riders")
    }

    notes.push("{listed(unseen)} {have} no time and no word such as DNS, so {outcome}.")
  }

  if race.checkpoints.any(checkpoint => checkpoint.km is not none) and race.distances() is none {
    notes.push(
      "The checkpoints are evenly spaced, since their distances are incomplete or out of order."
    )
  }

  for name, namesakes in race.riders.group_by(rider => rider.name) {
    if namesakes.size > 1 {
      notes.push("{name} is on {namesakes.size} lines, and counts as that many riders.")
    }
  }

  notes
}

// Each line below the headings is one rider, in the same order.
spec fn is_race_of(race: Race, rows: [Row], choices: Choices) -> Bool {
  opaque
  read_header(rows, choices) returns header
    and race.checkpoints.size == header.course().size >= 2
    and race.riders.size == rows.size - 1 >= 1
    and cells_without_stops(header, rows[1..]) returns _
    and every number, rider in race.riders {
      is_read_from(
        rider,
        header,
        rows[number + 1],
        cells_without_stops(header, rows[1..]).cells[number],
      ) and is_only_out_by_word(rider, header, rows[number + 1])
    }
}

spec fn is_sound_sheet(rows: [Row], choices: Choices) -> Bool {
  opaque
  read_header(rows, choices) returns header
    and cells_without_stops(header, rows[1..]) returns _
    and every number in 1..rows.size {
      is_sound(header, rows[number], cells_without_stops(header, rows[1..]).cells[number - 1])
    }
}
