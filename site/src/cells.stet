// Reads what one cell of the sheet says about a rider.
import ./clock { read_time }
import ./race { Mark }

const blank_words: List<Text> = ["", "-", "--", "–", "—", "?", "N/A"]
const out_words: List<Text> = ["DNF", "DNS", "DSQ", "DQ", "OTL", "ABD"]

pub fn says_out(cell: Str) -> Bool { out_words.has(cell.upper_ascii()) }

pub fn read_mark(cell: Str) -> Mark? {
  claim (result == some(Mark.out)) == says_out(cell)

  if says_out(cell) { return :out }
  if blank_words.has(cell.upper_ascii()) { return :blank }
  :timed(try read_time(cell))
}
