// Reads what one cell of the sheet says about a rider.
import ./clock { read_time, written_time }
import ./race { Mark }

const blank_words: List<Text> = ["", "-", "--", "–", "—", "?", "N/A"]
const out_words: List<Text> = ["DNF", "DNS", "DSQ", "DQ", "OTL", "ABD"]

pub fn says_out(cell: Str) -> Bool {
  claim result == (cell.upper_ascii() is "DNF" | "DNS" | "DSQ" | "DQ" | "OTL" | "ABD")

  out_words.has(cell.upper_ascii())
}

// Whether a cell is written as a mark.
pub spec fn spells(cell: Str, mark: Mark) -> Bool {
  match mark {
    :timed(time) => written_time(cell) == time
    :blank => cell.upper_ascii() is "" | "-" | "--" | "–" | "—" | "?" | "N/A"
    :out => says_out(cell)
  }
}

pub fn read_mark(cell: Str) -> Mark? {
  claim (result == some(Mark.out)) == says_out(cell)
  claim every mark: Mark { (result == some(mark)) == spells(cell, mark) }

  if says_out(cell) { return :out }
  if blank_words.has(cell.upper_ascii()) { return :blank }
  :timed(try read_time(cell))
}

// Whether a cell stands for a mark at checkpoint `at`. Timing systems write zero for a missed read,
// but at the first checkpoint it may be the start.
pub spec fn stands_for(cell: Str, at: Int, mark: Mark) -> Bool {
  if at > 0 and written_time(cell) == 0 { mark == :blank } else { spells(cell, mark) }
}

pub fn read_mark_at(cell: Str, at: Int) -> Mark? {
  claim every mark: Mark { (result == some(mark)) == stands_for(cell, at, mark) }

  // A zero never puts a rider out, and only leads the race at the first checkpoint.
  claim (result == some(Mark.out)) == says_out(cell)
  claim at <= 0 or result != some(Mark.timed(0))

  mark = try read_mark(cell)
  if at > 0 and mark == :timed(0) { :blank } else { mark }
}
