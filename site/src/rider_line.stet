// Reads one line of the sheet as a rider, or says why it's refused.
import ./cells { Cell }
import ./clock { read_time, show_time }
import ./course_cells { are_out_by_word, written_marks }
import ./header { Header }
import ./laps { race_mark }
import ./race { Mark, Rider }
import ./rows { Problem, Row, stray_quote }
import ./statuses { read_status, says_out }

pub fn read_rider(header: Header, row: Row, cells: [Cell]) -> Rider {
  proved require are_out_by_word(cells, header, row)
  claim succeeds == is_sound(header, row, cells)
  claim if succeeds { is_read_from(result, header, row, cells) }
  claim if succeeds { is_only_out_by_word(result, header, row) }

  // A rider who's out has a word for their Place, and no finisher has a checkpoint's word.
  claim if succeeds and result.marks.has(:out) {
    result.status_word is not none or result.checkpoint_word is not none
  }

  claim if succeeds and result.checkpoint_word is not none {
    result.marks.last() is not some(:timed(_))
  }

  // Whatever they missed on the way, a rider is still in the race at every lap that's written.
  claim if succeeds {
    every at, cell in cells {
      if cell is :marked(:timed(_)) {
        every before in 0..at + 1 { result.marks[before] != :out }
      }
    }
  }

  // A rider only finishes on a cell that counts as a time.
  claim if succeeds and result.marks.last() is some(:timed(_)) {
    cells.last() is some(:marked(:timed(_)))
  }

  // A status at a failed mat puts nobody out at a checkpoint before it.
  claim if succeeds and result.checkpoint_word is none {
    every at, mark in result.marks { mark != :out or at >= header.earliest_out(row) }
  }

  if row.runs_on { fail Problem { line: row.line, message: stray_quote } }

  name = row.joined(header.columns(:name))
  if name == "" {
    fail Problem { line: row.line, message: "This rider has no name." }
  }

  if row.cells[min(header.headings.size, row.cells.size)..].any(cell => cell != "") {
    fail Problem { line: row.line, message: "{name} has more cells than there are headings." }
  }

  wordy = header.columns(:name) + header.columns(:team)
  if wordy.first_where(column => read_time(row.cell(column)) is not none) is some(column) {
    message = "Under {header.heading(column)}, “{row.cell(column)}” is a time. "
      + "Look for a cell that’s left out, or rename the column if it’s a checkpoint."
    fail Problem { line: row.line, message }
  }

  var marks = read_marks(header, row, cells, name)

  // Results often have the DNF in a column of its own, such as the position or the status.
  status_word = row.first_word(header.columns(:status), :start_of_cell)
  if status_word is not none {
    put_out(edit marks, written_marks(cells), header.earliest_out(row))
  }

  checkpoint_word = row.first_word(header.course(), :whole_cell)
  Rider { name, team: row.joined(header.columns(:team)), status_word, checkpoint_word, marks }
}

fn read_marks(header: Header, row: Row, cells: [Cell], name: Str) -> List<Mark> {
  proved require cells.size == header.course().size
  claim succeeds == are_sound(cells, header.laps())
  claim if succeeds { result == race_marks(cells, header.laps()) }
  claim if succeeds {
    every at, mark in result { (mark == :out) == (cells[at] == :marked(:out)) }
  }

  (written, laps) = (written_marks(cells), header.laps())
  var marks = List<Mark>()
  for at, column in header.course() {
    invariant marks.size == at and is_rising(marks)
    invariant every done, mark in marks {
      is_usable(cells, done) and race_mark(written, laps, done) == mark
    }

    whose = "{name} at {header.heading(column)}"
    if cells[at] is :refused(why) {
      fail Problem { line: row.line, message: "{whose}: “{row.cell(column)}” {why}" }
    }

    if written[at] is :timed(_) and written[..at].has(:out) {
      message = "{whose}: there’s a time here, but the rider was already marked out."
      fail Problem { line: row.line, message }
    }

    mark = race_mark(written, laps, at) else fail Problem {
      line: row.line,
      message: "{whose}: the laps come to 1,000 hours or more.",
    }

    if conflict(marks, mark) is some(why) {
      prove race_marks(cells, laps)[at] == mark
      prove every done, earlier in marks { race_marks(cells, laps)[done] == earlier }
      is_early_finish = header.timing == :lap_times and header.roles[column].purpose == :finish
      fail Problem { line: row.line, message: "{whose}: {why}", is_early_finish }
    }

    marks.push(mark)
  }

  marks
}

// Says why a mark can't follow a rider's earlier ones.
fn conflict(earlier: [Mark], mark: Mark) -> Text? {
  proved require is_rising(earlier)
  claim (result is none) == every other in earlier { can_follow(other, mark) }

  time = try mark.time()
  last = try (try earlier.last_where(other => other is :timed(_))).time()
  if time > last { return none }
  "{show_time(time)} isn’t later than {show_time(last)}, the time before it."
}

// Marks a rider out from just after their last written time, used or not, or from `earliest` if
// that's later, unless the marks already say where.
fn put_out(edit marks: List<Mark>, written: [Mark], earliest: Size) {
  proved require written.size == marks.size
  claim marks.size == old marks.size
  claim every at, mark in old marks {
    marks[at] == if stops_at(written, earliest, at) { :out } else { mark }
  }

  next = max((written.find_last_where(mark => mark is :timed(_)) else -1) + 1, earliest)
  if next < marks.size and not written.has(:out) { marks[next] = :out }
}

// The rest are the rules that the claims above hold the code to.

// The line has a name and no stray cells or times, and its marks could have been ridden.
pub spec fn is_sound(header: Header, row: Row, cells: [Cell]) -> Bool {
  not row.runs_on
    and row.joined(header.columns(:name)) != ""
    and hides_no_time(header, row)
    and (every at, cell in row.cells { at < header.headings.size or cell == "" })
    and are_sound(cells, header.laps())
}

// No time passes for a name or a team, as the first one does if the line has left a cell out.
spec fn hides_no_time(header: Header, row: Row) -> Bool {
  (every column in header.columns(:name) { read_time(row.cell(column)) is none })
    and (every column in header.columns(:team) { read_time(row.cell(column)) is none })
}

// Each cell works out to a mark, and the race times rise.
spec fn are_sound(cells: [Cell], laps: Size) -> Bool {
  is_rising(race_marks(cells, laps)) and every at in 0..cells.size {
    is_usable(cells, at) and race_mark(written_marks(cells), laps, at) is not none
  }
}

// The cell was read, and isn't a time after the rider is out, not even a lap that goes unused.
spec fn is_usable(cells: [Cell], at: Int) -> Bool {
  cells[at] is :marked(mark)
    and (mark is not :timed(_) or every before in 0..at { cells[before] != :marked(:out) })
}

// Each time is later than all before it.
spec fn is_rising(marks: [Mark]) -> Bool {
  every j in 0..marks.size {
    every i in 0..j { can_follow(marks[i], marks[j]) }
  }
}

spec fn can_follow(earlier: Mark, mark: Mark) -> Bool {
  match (earlier, mark) {
    (:timed(before), :timed(time)) => before < time
    else => true
  }
}

spec fn race_marks(cells: [Cell], laps: Size) -> [Mark] {
  range_list(0, cells.size).map(at => race_mark(written_marks(cells), laps, at) else Mark.blank)
}

// The rider has the name, the team and the words on their line, and the mark that each cell works
// out to. The only change is that a status such as DNF puts them out after their last written time,
// or after the failed mat that it's written at.
pub spec fn is_read_from(rider: Rider, header: Header, row: Row, cells: [Cell]) -> Bool {
  has_status = row.first_word(header.columns(:status), :start_of_cell) is not none
  rider.name == row.joined(header.columns(:name))
    and rider.team == row.joined(header.columns(:team))
    and rider.status_word == row.first_word(header.columns(:status), :start_of_cell)
    and rider.checkpoint_word == row.first_word(header.course(), :whole_cell)
    and hides_no_time(header, row)
    and are_sound(cells, header.laps())
    and rider.marks.size == cells.size
    and every at, mark in race_marks(cells, header.laps()) {
      goes_out = has_status and stops_at(written_marks(cells), header.earliest_out(row), at)
      rider.marks[at] == if goes_out { :out } else { mark }
    }
}

// Whether this is the first checkpoint from `earliest` on that's after the rider's last time, and
// no mark has them out yet.
spec fn stops_at(marks: [Mark], earliest: Int, at: Int) -> Bool {
  not marks.has(:out)
    and at >= earliest
    and (at == earliest or marks.get(at - 1) is some(:timed(_)))
    and every later in max(at, 0)..marks.size { marks[later] == :blank }
}

// However many cells they leave empty, a rider isn't out unless their line has a word such as DNF,
// at a checkpoint or in a column of statuses.
pub spec fn is_only_out_by_word(rider: Rider, header: Header, row: Row) -> Bool {
  not rider.marks.has(:out)
    or (any column in header.course() { says_out(row.cell(column)) })
    or (any column in header.columns(:status) { read_status(row.cell(column)) is not none })
}
