// Reads what one cell of the sheet says about a rider.
import ./clock { read_time, written_time }
import ./race { Mark }

const blank_words: List<Text> = ["", "-", "--", "–", "—", "?", "N/A"]
const out_words: List<Text> = ["DNF", "DNS", "DSQ", "DQ", "OTL", "ABD"]

pub fn says_out(cell: Str) -> Bool {
  claim result == (cell.upper_ascii() is "DNF" | "DNS" | "DSQ" | "DQ" | "OTL" | "ABD")

  out_words.has(cell.upper_ascii())
}

// Whether a cell is written as a mark.
pub spec fn spells(cell: Str, mark: Mark) -> Bool {
  match mark {
    :timed(time) => written_time(cell) == time
    :blank => cell.upper_ascii() is "" | "-" | "--" | "–" | "—" | "?" | "N/A"
    :out => says_out(cell)
  }
}

pub fn read_mark(cell: Str) -> Mark? {
  claim (result == some(Mark.out)) == says_out(cell)
  claim every mark: Mark { (result == some(mark)) == spells(cell, mark) }

  if says_out(cell) { return :out }
  if blank_words.has(cell.upper_ascii()) { return :blank }
  :timed(try read_time(cell))
}
