// Finds the words that say how a rider's race went, such as DNF.
import unicode

pub const out_words: List<Text> = ["DNF", "DNS", "DSQ", "DQ", "OTL", "ABD"]
pub type OutWord = Text where out_words.has(it)

const finished_words: List<Text> = ["ok", "fin", "finished"]

pub fn says_out(cell: Str) -> Bool {
  claim result == (cell.upper_ascii() is "DNF" | "DNS" | "DSQ" | "DQ" | "OTL" | "ABD")

  out_words.has(cell.upper_ascii())
}

pub fn says_finished(cell: Str) -> Bool { finished_words.has(cell.lower_ascii()) }

// A word such as DNF has to be the whole of a checkpoint's cell, but need only start a status.
pub type Extent = whole_cell | start_of_cell

pub fn read_out_word(cell: Str, extent: Extent) -> OutWord? {
  claim result == match extent {
    :whole_cell => if says_out(cell) { some(cell.upper_ascii()) } else { none }
    :start_of_cell => read_status(cell)
  }

  if extent == :whole_cell { OutWord.of(cell.upper_ascii()) } else { read_status(cell) }
}

// In a column of statuses, a word such as DSQ may have a reason after it.
pub fn read_status(cell: Str) -> OutWord? {
  claim result == if words_in(cell).first() is some(word) and says_out(word) { word } else { none }

  OutWord.of(try words_in(cell).first())
}

// A cell's runs of letters, in any script. Those from a to z are put in capitals. A sign is no
// letter here, or the star in "★DQ" would hide the status.
pub fn words_in(cell: Str) -> List<Text> {
  letters = cell.char_list().map(char => if unicode.is_letter(char) { char } else { ' ' })
  Text.from_chars(letters).words().list().map(word => word.upper_ascii())
}

// This is looser than `words_in`, and counts any character beyond ASCII, such as "★". It's for
// guessing what a spare column holds, where it's safer to overlook a column of statuses, which gets
// a note, than to put riders out by a column of something else.
pub fn may_be_a_word(cell: Str) -> Bool {
  cell.bytes.any(byte => byte is 'a'..='z' | 'A'..='Z' | 128..=255)
}
