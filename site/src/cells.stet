// Reads what the cells of the sheet say about each rider.
import ./clock { read_time, written_time }
import ./race { Mark, Millis }

const blank_words: List<Text> = ["", "-", "--", "–", "—", "?", "N/A"]
const out_words: List<Text> = ["DNF", "DNS", "DSQ", "DQ", "OTL", "ABD"]

pub fn says_out(cell: Str) -> Bool {
  claim result == (cell.upper_ascii() is "DNF" | "DNS" | "DSQ" | "DQ" | "OTL" | "ABD")

  out_words.has(cell.upper_ascii())
}

// Whether a cell is written as a mark.
pub spec fn spells(cell: Str, mark: Mark) -> Bool {
  match mark {
    :timed(time) => written_time(cell) == time
    :blank => cell.upper_ascii() is "" | "-" | "--" | "–" | "—" | "?" | "N/A"
    :out => says_out(cell)
  }
}

pub fn read_mark(cell: Str) -> Mark? {
  claim (result == some(Mark.out)) == says_out(cell)
  claim every mark: Mark { (result == some(mark)) == spells(cell, mark) }

  if says_out(cell) { return :out }
  if blank_words.has(cell.upper_ascii()) { return :blank }
  :timed(try read_time(cell))
}

// A checkpoint's cell, once it has been read. `why` ends a sentence that begins by quoting it.
pub type Cell = marked(Mark) | refused(why: Text)

// Timing systems write zero for a missed read, but at the first checkpoint it may be the start.
// Among laps, it's only the start if that checkpoint has no other time.
pub spec fn is_zero_a_time(column: [Text], at: Int, are_laps: Bool) -> Bool {
  at == 0 and not (are_laps and any cell in column { read_time(cell) is some(time) and time > 0 })
}

pub spec fn stands_for(cell: Str, keeps_zero: Bool, mark: Mark) -> Bool {
  if not keeps_zero and written_time(cell) == 0 { mark == :blank } else { spells(cell, mark) }
}

// Reads the cells of checkpoint `at`, from the first rider's down.
pub fn read_column(column: [Text], at: Int, are_laps: Bool) -> List<Cell> {
  claim result.size == column.size
  claim every line, cell in column {
    every mark: Mark {
      (result[line] == :marked(mark))
        == stands_for(cell, is_zero_a_time(column, at, are_laps), mark)
    }
  }

  // A zero never puts a rider out, and only leads the race at the first checkpoint.
  claim every line, cell in column { (result[line] == :marked(:out)) == says_out(cell) }
  claim at == 0 or not result.has(:marked(:timed(0)))

  keeps_zero = at == 0 and not (are_laps and topmost_time(column) is not none)
  column.map(cell => read_cell(cell, keeps_zero))
}

// The first full time that isn't zero.
fn topmost_time(column: [Text]) -> Millis? {
  read_time(try column.first_where(cell => read_time(cell) is some(time) and time > 0))
}

fn read_cell(cell: Str, keeps_zero: Bool) -> Cell {
  claim every mark: Mark {
    (result == :marked(mark)) == stands_for(cell, keeps_zero, mark)
  }

  mark = read_mark(cell)
    else return :refused("isn’t a time. Write one like 1:02:03, or DNF, or nothing.")
  :marked(if not keeps_zero and mark == :timed(0) { :blank } else { mark })
}
