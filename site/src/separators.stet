// Finds what separates a sheet's cells. `csv.guess_separator` lets every line count, so one such as
// "Fox, Di" can turn it. This goes only by the headings, and by the lines with two times.
import csv
import ./clock { read_time }

pub const line_breaks = ascii_set("\r\n")

// A tie goes to the first. The comma is last, since names and titles have commas of their own.
const separators: List<csv.Separator> = ['\t', ';', '|', ',']

// That many lines with times are enough to go by, however long the sheet is.
const enough_votes = 20

pub fn find_separator(text: Str) -> csv.Separator {
  // The headings are among the `top` lines, even if one line with times has been typed above them.
  var top = List<Str>(), votes = List<csv.Separator>()
  for line in text.split_in(line_breaks) {
    if separators.first_where(it => has_two_times(line, it)) is some(separator) {
      votes.push(separator)
      if votes.size == enough_votes { break }
    } else if votes.size <= 1 {
      top.push(line)
    }
  }

  best = separators.max_by(separator => {
    (
      top.any(line => line.has(separator)),
      votes.count(vote => vote == separator),
      top.any(line => could_be_headings(line, separator)),
    )
  })

  best else panic("there are separators to choose from")
}

// A gap is as good as a time here.
const around_times = ascii_set(" \t\"+")

fn has_two_times(line: Str, separator: csv.Separator) -> Bool {
  line.split(separator).list().count(cell => read_time(cell.trim_chars(around_times)) is not none)
    >= 2
}

// It takes a column of names and two of times, though one of them may have no heading.
fn could_be_headings(line: Str, separator: csv.Separator) -> Bool {
  cells = line.split(separator).list()
  cells.size >= 3 and cells.count(cell => not cell.is_blank()) >= 2
}
