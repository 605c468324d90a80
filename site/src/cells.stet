// Reads what the cells of the sheet say about each rider.
import ./clock { read_time, written_time }
import ./race { Mark, Millis }
import ./statuses { says_out }

const blank_words: List<Text> = ["", "-", "--", "–", "—", "?", "N/A"]

// Whether a cell is written as a mark.
pub spec fn spells(cell: Str, mark: Mark) -> Bool {
  match mark {
    :timed(time) => written_time(cell) == time
    :blank => cell.upper_ascii() is "" | "-" | "--" | "–" | "—" | "?" | "N/A"
    :out => says_out(cell)
  }
}

pub fn read_mark(cell: Str) -> Mark? {
  claim (result == some(Mark.out)) == says_out(cell)
  claim every mark: Mark { (result == some(mark)) == spells(cell, mark) }

  if says_out(cell) { return :out }
  if blank_words.has(cell.upper_ascii()) { return :blank }
  :timed(try read_time(cell))
}

// A checkpoint's cell, once it has been read. `why` ends a sentence that begins by quoting it.
pub type Cell = marked(Mark) | refused(why: Text)

// Timing systems write zero for a missed read, but at the first checkpoint it may be the start.
// Among laps, it's only the start if that checkpoint has no other time.
pub spec fn is_zero_a_time(column: [Text], at: Int, are_laps: Bool) -> Bool {
  at == 0 and not (are_laps and any cell in column { read_time(cell) is some(time) and time > 0 })
}

// The length of a gap such as "+0:45".
pub fn read_gap(cell: Str) -> Millis? {
  claim result == if cell.strip_prefix("+") is some(rest) { read_time(rest.trim()) } else { none }

  read_time((try cell.strip_prefix("+")).trim())
}

fn says_same_time(cell: Str) -> Bool {
  claim result == (cell.upper_ascii() == "S.T.")

  cell.size == 4 and cell.upper_ascii() == "S.T."
}

// What a cell's meaning takes from its column. Gaps are measured from `base`.
data Context { are_laps: Bool, keeps_zero: Bool, base: Millis? }

spec fn stands_for(cell: Str, context: Context, above: Cell?, mark: Mark) -> Bool {
  if says_same_time(cell) {
    not context.are_laps and mark is :timed(_) and above == Cell.marked(mark)
  } else if read_gap(cell) is some(gap) {
    not context.are_laps
      and context.base is some(base)
      and mark is :timed(time)
      and time == base + gap
  } else if not context.keeps_zero and written_time(cell) == 0 {
    mark == :blank
  } else {
    spells(cell, mark)
  }
}

// Reads the cells of checkpoint `at`, from the first rider's down.
pub fn read_column(column: [Text], at: Int, are_laps: Bool) -> List<Cell> {
  spec its_context = Context {
    are_laps,
    keeps_zero: is_zero_a_time(column, at, are_laps),
    base: topmost_time(column),
  }

  claim result.size == column.size
  claim every line, cell in column {
    every mark: Mark {
      (result[line] == :marked(mark)) == stands_for(cell, its_context, result.get(line - 1), mark)
    }
  }

  // A zero never puts a rider out, and only leads the race at the first checkpoint.
  claim every line, cell in column { (result[line] == :marked(:out)) == says_out(cell) }
  claim at == 0 or not result.has(:marked(:timed(0)))

  base = topmost_time(column)
  context = Context { are_laps, keeps_zero: at == 0 and not (are_laps and base is not none), base }
  var cells = List<Cell>()
  for cell in column { cells.push(read_cell(cell, context, cells.last())) }
  cells
}

// The first full time that isn't zero.
fn topmost_time(column: [Text]) -> Millis? {
  claim (result is none) == every cell in column { (read_time(cell) else 0) == 0 }
  claim if result is some(time) {
    time > 0 and any line, cell in column {
      read_time(cell) == time and every above in 0..line { (read_time(column[above]) else 0) == 0 }
    }
  }

  read_time(try column.first_where(cell => read_time(cell) is some(time) and time > 0))
}

fn read_cell(cell: Str, context: Context, above: Cell?) -> Cell {
  claim every mark: Mark {
    (result == :marked(mark)) == stands_for(cell, context, above, mark)
  }

  gap = read_gap(cell)
  if gap is none and not says_same_time(cell) {
    mark = read_mark(cell)
      else return :refused("isn’t a time. Write one like 1:02:03, or DNF, or nothing.")
    return :marked(if not context.keeps_zero and mark == :timed(0) { :blank } else { mark })
  }

  if context.are_laps {
    return :refused("can’t stand for a lap. Write the lap’s own time.")
  }

  if gap is some(length) {
    base = context.base
      else return :refused("has nothing to go by. Its column needs a full time that isn’t zero.")
    return :marked(
      :timed(Millis.of(base + length) else return :refused("comes to 1,000 hours or more."))
    )
  }

  if above is some(:marked(:timed(time))) { return :marked(:timed(time)) }
  :refused("has nothing to go by. The line above has no time there.")
}

// Writing any of a column's race times as gaps, or as "s.t.", changes none of them.
pub proof fn gaps_read_back(times: [Millis], column: [Text], at: Int, line: Size) {
  require line < column.size == times.size
  require every index, cell in column {
    if says_same_time(cell) {
      times.get(index - 1) == times[index]
    } else if read_gap(cell) is some(gap) {
      topmost_time(column) is some(base) and times[index] == base + gap
    } else {
      written_time(cell) == times[index] and (times[index] > 0 or at == 0)
    }
  }

  claim read_column(column, at, false)[line] == :marked(:timed(times[line]))

  if line > 0 { gaps_read_back(times, column, at, line - 1) }
  context = Context { are_laps: false, keeps_zero: at == 0, base: topmost_time(column) }
  above = read_column(column, at, false).get(line - 1)
  prove stands_for(column[line], context, above, :timed(times[line]))
}
