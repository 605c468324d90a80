// Reads the times that an organizer pastes: a line of headings, and then a line for each rider.
import ./cells { Cell, read_column, read_gap, read_status, says_out }
import ./choices { Choices }
import ./clock { read_time, show_time }
import ./columns { Purpose, is_unknown_status }
import ./header { Header, header_of, read_header }
import ./laps { ends_with_laps, find_stops, is_whole, race_mark, stop_seconds }
import ./race { Mark, Race, Rider }
import ./rows { Problem, Row, read_rows, split_rows, stray_quote, without_titles }
import ./words { listed }

// A note tells the organizer of something that the page decided for them.
pub type Reading = readable(race: Race, notes: List<Text>) | faulty(problems: List<Problem>)

pub fn read_sheet(text: Str, choices: Choices = Choices {}) -> Reading {
  claim if result is :readable(race, _) {
    read_rows(text) returns rows and is_race_of(race, without_titles(rows), choices)
  }

  claim if read_rows(text) returns rows and is_sound_sheet(without_titles(rows), choices) {
    result is :readable(_, _)
  }

  read_race(without_titles(read_rows(text)), choices) catch problem { :faulty([problem]) }
}

// A column as the editor lists it. Its `label` is its heading, or its number if it has none.
pub data Column { heading: Text, label: Text, purpose: Purpose }

// A sheet that's refused has columns too. They go by as many of its lines as can be split.
pub fn list_columns(text: Str, choices: Choices) -> List<Column> {
  var split = List<Row>()
  split_rows(text, edit split) catch _ {}
  rows = without_titles(split)
  first = rows.first() else return []
  header = header_of(first.cells, rows[1..], choices)
  List.filled_by(first.cells.size, at => {
    is_idle = header.purposes[at] == :status
      and not header.is_chosen(at)
      and rows[1..].all(row => read_status(row.cell(at)) is none)
    purpose = if is_idle { Purpose.ignored } else { header.purposes[at] }
    Column { heading: first.cells[at], label: header.heading(at), purpose }
  })
}

pub fn look_like_laps(columns: [Column]) -> Bool {
  columns.count(column => {
    column.purpose is :checkpoint | :finish and column.heading.lower_ascii().starts_with("lap")
  }) >= 2
}

// The choices that are left once the sheet has been edited to this text.
pub fn lasting_choices(text: Str, take choices: Choices) -> Choices {
  if text.is_blank() { return Choices {} }
  if choices.columns.is_empty() { return choices }

  // A quote mark that isn't closed yet shouldn't cost any choices.
  rows = read_rows(text) catch _ { return choices }

  // Nor should a line that's being typed above the headings, though it may pass for them.
  if rows.any(row => has_chosen_headings(row, choices)) { return choices }
  choices.keep_for(without_titles(rows).first()?.cells else [])
  choices
}

fn has_chosen_headings(row: Row, choices: Choices) -> Bool {
  choices.columns.all(choice => row.cells.get(choice.column) == choice.heading)
    and row.cells.all(cell => read_time(cell) is none)
}

// Each line below the headings is one rider, in the same order.
spec fn is_race_of(race: Race, rows: [Row], choices: Choices) -> Bool {
  opaque
  read_header(rows, choices) returns header
    and race.checkpoints.size == header.course().size >= 2
    and race.riders.size == rows.size - 1 >= 1
    and count_cells(header, rows[1..]) returns _
    and every number, rider in race.riders {
      is_read_from(rider, header, rows[number + 1], count_cells(header, rows[1..]).cells[number])
        and is_only_out_by_word(rider, header, rows[number + 1])
    }
}

spec fn is_sound_sheet(rows: [Row], choices: Choices) -> Bool {
  opaque
  read_header(rows, choices) returns header
    and count_cells(header, rows[1..]) returns _
    and every number in 1..rows.size {
      is_sound(header, rows[number], count_cells(header, rows[1..]).cells[number - 1])
    }
}

// However many cells they leave empty, a rider isn't out unless their line has a word such as DNF,
// at a checkpoint or in a column of statuses.
spec fn is_only_out_by_word(rider: Rider, header: Header, row: Row) -> Bool {
  not rider.marks.has(:out)
    or (any column in header.course() { says_out(row.cell(column)) })
    or (any column in header.columns(:status) { read_status(row.cell(column)) is not none })
}

// This fails at a problem with the whole sheet, but collects those of the riders.
fn read_race(rows: [Row], choices: Choices) -> Reading {
  claim (succeeds and result is :readable(_, _)) == is_sound_sheet(rows, choices)
  claim if succeeds and result is :readable(race, _) { is_race_of(race, rows, choices) }

  header = read_header(rows, choices)
  Counted { cells, stops } = count_cells(header, rows[1..])
  var riders = List<Rider>(), problems = List<Problem>()
  for done, row in rows[1..] {
    invariant problems.is_empty()
      == every number in 1..done + 1 { is_sound(header, rows[number], cells[number - 1]) }
    invariant riders.size + problems.size == done
    invariant if problems.is_empty() {
      every number, rider in riders {
        is_read_from(rider, header, rows[number + 1], cells[number])
          and is_only_out_by_word(rider, header, rows[number + 1])
      }
    }

    rider = read_rider(header, row, cells[done]) catch problem {
      problems.push(problem)
      continue
    }

    riders.push(rider)
  }

  if not problems.is_empty() { return :faulty(problems) }
  race = Race { checkpoints: header.checkpoints(), riders }
  :readable(race, notes_on(header, rows[1..], cells, stops, race))
}

// Reads each line's cell at each checkpoint. What one means can depend on the rest of its column.
fn read_cells(header: Header, rows: [Row]) -> List<List<Cell>> {
  claim result.size == rows.size
  claim every line, row in rows { are_out_by_word(result[line], header, row) }
  claim every line in 0..rows.size {
    every at, column in header.course() {
      result[line][at]
        == read_column(rows.map(row => row.cell(column)), at, at < header.laps())[line]
    }
  }

  (course, laps) = (header.course(), header.laps())
  columns = List.filled_by(course.size, at => {
    read_column(rows.map(row => row.cell(course[at])), at, at < laps)
  })

  List.filled_by(rows.size, line => columns.map(column => column[line]))
}

// A finish time that only says when its rider stopped counts as missed. `stops` says whose do.
data Counted { cells: List<List<Cell>>, stops: List<Bool> }

fn count_cells(header: Header, rows: [Row]) -> Counted {
  spec lines = read_cells(header, rows)
  claim result.stops == find_stops(lines.map(cells => written_marks(cells)), header.laps())
  claim result.cells.size == rows.size
  claim every line, row in rows { are_out_by_word(result.cells[line], header, row) }
  claim every line, cells in lines {
    every at, cell in cells {
      result.cells[line][at]
        == if result.stops[line] and at == header.laps() { :marked(:blank) } else { cell }
    }
  }

  // Nobody who lacks a lap is left with a finish time that's within 5 seconds of their laps.
  claim every cells in result.cells {
    is_whole(written_marks(cells)) or not ends_with_laps(written_marks(cells), header.laps())
  }

  var cells = read_cells(header, rows)
  laps = header.laps()
  stops = find_stops(cells.map(line => written_marks(line)), laps)
  for line, is_stop in stops {
    if is_stop { cells[line][laps] = :marked(:blank) }
  }

  Counted { cells, stops }
}

// There's a cell for each checkpoint, and it's out just if the row has a word such as DNF there.
spec fn are_out_by_word(cells: [Cell], header: Header, row: Row) -> Bool {
  cells.size == header.course().size and every at, column in header.course() {
    (cells[at] == :marked(:out)) == says_out(row.cell(column))
  }
}

// The marks before any laps are added up. A refused cell's is never used, since its line is
// refused.
fn written_marks(cells: [Cell]) -> List<Mark> {
  claim result.size == cells.size
  claim every at, cell in cells {
    if cell is :marked(mark) { result[at] == mark }
  }

  cells.map(cell => if cell is :marked(mark) { mark } else { Mark.blank })
}

// The rider has the name, the team and the words on their line, and the mark that each cell works
// out to. The only change is that a status such as DNF puts them out after their last written time,
// or after the failed mat that it's written at.
spec fn is_read_from(rider: Rider, header: Header, row: Row, cells: [Cell]) -> Bool {
  has_status = row.status(header.columns(:status)) is not none
  rider.name == row.joined(header.columns(:name))
    and rider.team == row.joined(header.columns(:team))
    and rider.status == row.status(header.columns(:status))
    and rider.out_word == row.first_word(header.course())
    and hides_no_time(header, row)
    and are_sound(cells, header.laps())
    and rider.marks.size == cells.size
    and every at, mark in race_marks(cells, header.laps()) {
      retires = has_status and stops_at(written_marks(cells), header.earliest_out(row), at)
      rider.marks[at] == if retires { :out } else { mark }
    }
}

// No time passes for a name or a team, as the first one does if the line has left a cell out.
spec fn hides_no_time(header: Header, row: Row) -> Bool {
  (every column in header.columns(:name) { read_time(row.cell(column)) is none })
    and (every column in header.columns(:team) { read_time(row.cell(column)) is none })
}

spec fn race_marks(cells: [Cell], laps: Size) -> [Mark] {
  range_list(0, cells.size).map(at => race_mark(written_marks(cells), laps, at) else Mark.blank)
}

// The line has a name and no stray cells or times, and its marks could have been ridden.
spec fn is_sound(header: Header, row: Row, cells: [Cell]) -> Bool {
  not row.runs_on
    and row.joined(header.columns(:name)) != ""
    and hides_no_time(header, row)
    and (every at, cell in row.cells { at < header.headings.size or cell == "" })
    and are_sound(cells, header.laps())
}

fn read_rider(header: Header, row: Row, cells: [Cell]) -> Rider {
  proved require are_out_by_word(cells, header, row)
  claim succeeds == is_sound(header, row, cells)
  claim if succeeds { is_read_from(result, header, row, cells) }
  claim if succeeds { is_only_out_by_word(result, header, row) }

  // A rider who's out has a word for their Place, and no finisher has a checkpoint's word.
  claim if succeeds and result.marks.has(:out) {
    result.status is not none or result.out_word is not none
  }

  claim if succeeds and result.out_word is not none { result.marks.last() is not some(:timed(_)) }

  // Whatever they missed on the way, a rider is still in the race at every lap that's written.
  claim if succeeds {
    every at, cell in cells {
      if cell is :marked(:timed(_)) {
        every before in 0..at + 1 { result.marks[before] != :out }
      }
    }
  }

  // A rider only finishes on a cell that counts as a time.
  claim if succeeds and result.marks.last() is some(:timed(_)) {
    cells.last() is some(:marked(:timed(_)))
  }

  // A status at a failed mat puts nobody out at a checkpoint before it.
  claim if succeeds and result.out_word is none {
    every at, mark in result.marks { mark != :out or at >= header.earliest_out(row) }
  }

  if row.runs_on { fail Problem { line: row.line, message: stray_quote } }

  name = row.joined(header.columns(:name))
  if name == "" {
    fail Problem { line: row.line, message: "This rider has no name." }
  }

  if row.cells[min(header.headings.size, row.cells.size)..].any(cell => cell != "") {
    fail Problem { line: row.line, message: "{name} has more cells than there are headings." }
  }

  wordy = header.columns(:name) + header.columns(:team)
  if wordy.first_where(column => read_time(row.cell(column)) is not none) is some(column) {
    message = "Under {header.heading(column)}, “{row.cell(column)}” is a time. "
      + "Look for a cell that’s left out, or rename the column if it’s a checkpoint."
    fail Problem { line: row.line, message }
  }

  var marks = read_marks(header, row, cells, name)

  // Results often have the DNF in a column of its own, such as the position or the status.
  status = row.status(header.columns(:status))
  if status is not none {
    retire(edit marks, written_marks(cells), header.earliest_out(row))
  }

  out_word = row.first_word(header.course())
  Rider { name, team: row.joined(header.columns(:team)), status, out_word, marks }
}

fn read_marks(header: Header, row: Row, cells: [Cell], name: Str) -> List<Mark> {
  proved require cells.size == header.course().size
  claim succeeds == are_sound(cells, header.laps())
  claim if succeeds { result == race_marks(cells, header.laps()) }

  (written, laps) = (written_marks(cells), header.laps())
  var marks = List<Mark>()
  for at, column in header.course() {
    invariant marks.size == at and is_rising(marks)
    invariant every done, mark in marks {
      is_usable(cells, done) and race_mark(written, laps, done) == mark
    }

    place = "{name} at {header.heading(column)}"
    if cells[at] is :refused(why) {
      fail Problem { line: row.line, message: "{place}: “{row.cell(column)}” {why}" }
    }

    if written[at] is :timed(_) and written[..at].has(:out) {
      message = "{place}: there’s a time here, but the rider was already marked out."
      fail Problem { line: row.line, message }
    }

    mark = race_mark(written, laps, at) else fail Problem {
      line: row.line,
      message: "{place}: the laps come to 1,000 hours or more.",
    }

    if conflict(marks, mark) is some(why) {
      prove race_marks(cells, laps)[at] == mark
      prove every done, earlier in marks { race_marks(cells, laps)[done] == earlier }
      is_early_finish = header.choices.timing == :lap_times and header.purposes[column] == :finish
      fail Problem { line: row.line, message: "{place}: {why}", is_early_finish }
    }

    marks.push(mark)
  }

  marks
}

// Each cell works out to a mark, and the race times rise.
spec fn are_sound(cells: [Cell], laps: Size) -> Bool {
  is_rising(race_marks(cells, laps)) and every at in 0..cells.size {
    is_usable(cells, at) and race_mark(written_marks(cells), laps, at) is not none
  }
}

// The cell was read, and isn't a time after the rider is out, not even a lap that goes unused.
spec fn is_usable(cells: [Cell], at: Int) -> Bool {
  cells[at] is :marked(mark)
    and (mark is not :timed(_) or every before in 0..at { cells[before] != :marked(:out) })
}

// Each time is later than all before it.
spec fn is_rising(marks: [Mark]) -> Bool {
  every j in 0..marks.size {
    every i in 0..j { can_follow(marks[i], marks[j]) }
  }
}

spec fn can_follow(earlier: Mark, mark: Mark) -> Bool {
  match (earlier, mark) {
    (:timed(before), :timed(time)) => before < time
    else => true
  }
}

// Says why a mark can't follow a rider's earlier ones.
fn conflict(earlier: [Mark], mark: Mark) -> Text? {
  proved require is_rising(earlier)
  claim (result is none) == every other in earlier { can_follow(other, mark) }

  time = try mark.time()
  last = try (try earlier.last_where(other => other is :timed(_))).time()
  if time > last { return none }
  "{show_time(time)} isn’t later than {show_time(last)}, the time before it."
}

// Marks a rider out from just after their last written time, used or not, or from `earliest` if
// that's later, unless the marks already say where.
fn retire(edit marks: List<Mark>, written: [Mark], earliest: Size) {
  proved require written.size == marks.size
  claim marks.size == old marks.size
  claim every at, mark in old marks {
    marks[at] == if stops_at(written, earliest, at) { :out } else { mark }
  }

  next = max((written.find_last_where(mark => mark is :timed(_)) else -1) + 1, earliest)
  if next < marks.size and not written.has(:out) { marks[next] = :out }
}

// Whether this is the first checkpoint from `earliest` on that's after the rider's last time, and
// no mark has them out yet.
spec fn stops_at(marks: [Mark], earliest: Int, at: Int) -> Bool {
  not marks.has(:out)
    and at >= earliest
    and (at == earliest or marks.get(at - 1) is some(:timed(_)))
    and every later in max(at, 0)..marks.size { marks[later] == :blank }
}

fn notes_on(
  header: Header,
  rows: [Row],
  cells: [List<Cell>],
  stops: [Bool],
  race: Race,
) -> List<Text> {
  var notes = List<Text>()
  unused = (header.columns(:status) + header.columns(:ignored))
    .filter(column => header.headings[column] != "")
    .sorted()
  if not unused.is_empty() {
    notes.push(
      "Not used as checkpoints: {unused.map(column => header.heading(column)).join(", ")}."
    )
  }

  var stopped = List<Text>(), cut_short = List<Text>(), unseen = List<Text>()
  for number, rider in race.riders {
    if stops[number] { stopped.push(rider.name) }
    if written_marks(cells[number]).count(mark => mark is :timed(_))
        > rider.marks.count(mark => mark is :timed(_)) {
      cut_short.push(rider.name)
    } else if rider.marks.all(mark => mark == :blank) {
      unseen.push(rider.name)
    }
  }

  if not stopped.is_empty() {
    notes.push(
      "For {listed(stopped)}, the Finish time is within {stop_seconds} seconds of the sum of their "
        + "laps. It only says when they stopped, so it counts as missed."
    )
  }

  if not cut_short.is_empty() {
    notes.push(
      "After a missed lap the sum is unknown, so the later laps of {listed(cut_short)} went unused."
    )
  }

  for column in header.columns(:ignored) {
    if header.is_chosen(column) { continue }
    row = rows.first_where(it => read_status(it.cell(column)) is not none) else continue
    notes.push(
      "{header.heading(column)} isn’t read as a status, so “{row.cell(column)}” there puts nobody "
        + "out. If it is one, head it “Status”."
    )
  }

  for column in header.columns(:status) {
    if header.headings[column].lower_ascii() != "status" { continue }
    row = rows.first_where(it => is_unknown_status(it.cell(column))) else continue
    notes.push(
      "Under {header.heading(column)}, “{row.cell(column)}” puts nobody out. "
        + "To do that, begin it with DNF, DNS, DSQ, DQ, OTL or ABD."
    )
  }

  // A full time here is refused. A gap can't be, since sheets that have one there already open.
  for column in header.columns(:name) + header.columns(:team) {
    row = rows.first_where(it => read_gap(it.cell(column)) is not none) else continue
    notes.push(
      "Under {header.heading(column)}, “{row.cell(column)}” on line {row.line} isn’t read as a gap. "
        + "Look for a cell that’s left out."
    )
  }

  zeros = race.riders.filter(rider => rider.marks[0] == :timed(0)).map(rider => rider.name)
  if 0 < 2 * zeros.size < race.riders.count(rider => rider.marks[0] is :timed(_)) {
    notes.push(
      "At {header.heading(header.course()[0])}, zero is taken as the time of "
        + "{listed(zeros)}. Empty the cell if the time was missed."
    )
  }

  // A subheading or a footer looks just like a rider whose chip failed.
  if not unseen.is_empty() {
    (have, outcome) = if unseen.size == 1 {
      ("has", "that line counts as a missing rider")
    } else {
      ("have", "they count as missing riders")
    }

    notes.push("{listed(unseen)} {have} no time and no word such as DNS, so {outcome}.")
  }

  if race.checkpoints.any(checkpoint => checkpoint.km is not none) and race.distances() is none {
    notes.push(
      "The checkpoints are evenly spaced, since their distances are incomplete or out of order."
    )
  }

  for name, namesakes in race.riders.group_by(rider => rider.name) {
    if namesakes.size > 1 {
      notes.push("{name} is on {namesakes.size} lines, and counts as that many riders.")
    }
  }

  notes
}
