// A note tells the organizer of something that the page decided for them.
import ./cells { Cell, read_gap, read_mark }
import ./header { Header }
import ./laps { stop_seconds }
import ./race { Race, Rider }
import ./rows { Row }
import ./statuses { out_words, read_status, says_finished, words_in }
import ./words { listed }

// Takes the riders' rows and cells, and whose finish times only said when they stopped.
pub fn notes_on(
  header: Header,
  rows: [Row],
  cells: [List<Cell>],
  stops: [Bool],
  race: Race,
) -> List<Text> {
  unused_columns(header)
    + stopped_riders(race, stops)
    + unused_laps(race, cells)
    + unread_statuses(header, rows)
    + unknown_statuses(header, rows)
    + stray_gaps(header, rows)
    + early_zeros(header, race)
    + lines_with_no_time(race, cells)
    + even_spacing(race)
    + namesakes(race)
}

fn unused_columns(header: Header) -> List<Text> {
  unused = (header.columns(:status) + header.columns(:ignored))
    .filter(column => header.headings[column] != "")
    .sorted()
  if unused.is_empty() { return [] }
  ["Not used as checkpoints: {unused.map(column => header.heading(column)).join(", ")}."]
}

fn stopped_riders(race: Race, stops: [Bool]) -> List<Text> {
  names = names_where(race, number => stops[number])
  if names.is_empty() { return [] }
  [
    "For {listed(names)}, the Finish time is within {stop_seconds} seconds of the sum of their "
      + "laps. It only says when they stopped, so it counts as missed.",
  ]
}

fn unused_laps(race: Race, cells: [List<Cell>]) -> List<Text> {
  names = names_where(race, number => has_unused_laps(race.riders[number], cells[number]))
  if names.is_empty() { return [] }
  ["After a missed lap the sum is unknown, so the later laps of {listed(names)} went unused."]
}

fn unread_statuses(header: Header, rows: [Row]) -> List<Text> {
  header.columns(:ignored).filter_map(column => {
    if header.roles[column].grounds == :choice { return none }
    row = try rows.first_where(it => read_status(it.cell(column)) is not none)
    "{header.heading(column)} isn’t read as a status, so “{row.cell(column)}” there puts nobody "
      + "out. If it is one, head it “Status”."
  })
}

fn unknown_statuses(header: Header, rows: [Row]) -> List<Text> {
  header.columns(:status).filter_map(column => {
    if header.headings[column].lower_ascii() != "status" { return none }
    row = try rows.first_where(it => is_unknown_status(it.cell(column)))
    "Under {header.heading(column)}, “{row.cell(column)}” puts nobody out. "
      + "To do that, begin it with {listed(out_words, joint: "or")}."
  })
}

// Whether a cell has a word that may have been meant as a status, but isn't read as one.
fn is_unknown_status(cell: Str) -> Bool {
  read_mark(cell) is none
    and read_status(cell) is none
    and words_in(cell).any(word => not says_finished(word))
}

// A full time under Name or Team is refused. A gap can't be, since sheets that have one there
// already open.
fn stray_gaps(header: Header, rows: [Row]) -> List<Text> {
  (header.columns(:name) + header.columns(:team)).filter_map(column => {
    row = try rows.first_where(it => read_gap(it.cell(column)) is not none)
    "Under {header.heading(column)}, “{row.cell(column)}” on line {row.line} isn’t read as a gap. "
      + "Look for a cell that’s left out."
  })
}

// Zeros at the first checkpoint may be missed times, if they're under half of the times there.
fn early_zeros(header: Header, race: Race) -> List<Text> {
  names = names_where(race, number => race.riders[number].marks[0] == :timed(0))
  if names.is_empty() { return [] }
  if 2 * names.size >= race.riders.count(rider => rider.marks[0] is :timed(_)) { return [] }
  [
    "At {header.heading(header.course()[0])}, zero is taken as the time of {listed(names)}. "
      + "Empty the cell if the time was missed.",
  ]
}

// A subheading or a footer looks just like a rider whose chip failed.
fn lines_with_no_time(race: Race, cells: [List<Cell>]) -> List<Text> {
  names = names_where(race, number => {
    rider = race.riders[number]
    rider.marks.all(mark => mark == :blank) and not has_unused_laps(rider, cells[number])
  })

  if names.is_empty() { return [] }
  (have, outcome) = if names.size == 1 {
    ("has", "that line counts as a missing rider")
  } else {
    ("have", "they count as missing riders")
  }

  ["{listed(names)} {have} no time and no word such as DNS, so {outcome}."]
}

fn even_spacing(race: Race) -> List<Text> {
  has_a_distance = race.checkpoints.any(checkpoint => checkpoint.km is not none)
  if not has_a_distance or race.distances() is not none { return [] }
  ["The checkpoints are evenly spaced, since their distances are incomplete or out of order."]
}

fn namesakes(race: Race) -> List<Text> {
  var notes = List<Text>()
  for name, riders in race.riders.group_by(rider => rider.name) {
    if riders.size > 1 {
      notes.push("{name} is on {riders.size} lines, and counts as that many riders.")
    }
  }

  notes
}

// Takes a test of a rider's number, which is their position in the sheet.
fn names_where(race: Race, is_named: fn(Size) -> Bool) -> List<Text> {
  var names = List<Text>()
  for number, rider in race.riders {
    if is_named(number) { names.push(rider.name) }
  }

  names
}

fn has_unused_laps(rider: Rider, cells: [Cell]) -> Bool {
  cells.count(cell => cell is :marked(:timed(_))) > rider.marks.count(mark => mark is :timed(_))
}
