// Splits a pasted sheet into rows of cells, and passes over its titles.
import csv
import unicode
import ./cells { read_mark }
import ./clock { read_time }
import ./separators { find_separator, line_breaks }
import ./statuses { Extent, OutWord, read_out_word }

// `is_early_finish` if a finish time isn't later than the sum of the laps before it.
pub data Problem { line: Size, message: Text, is_early_finish: Bool = false }

// A row `runs_on` if one of its quoted cells seems to hold the cells of another line.
pub data Row { line: Size, cells: List<Text>, runs_on: Bool }

pub const stray_quote =
  "A quote mark joins this line to the next. Take it out, or keep the cell on one line."

// A spreadsheet may leave the empty cells off the end of a line.
pub fn Row.cell(self, column: Int) -> Text {
  claim result == if 0 <= column < @cells.size { @cells[column] } else { "" }

  @cells.get(column) else ""
}

pub fn Row.joined(self, columns: [Int]) -> Text {
  columns.map(column => @cell(column)).filter(cell => cell != "").join(" ")
}

// The first word such as DNF, going through these columns in order.
pub fn Row.first_word(self, columns: [Int], extent: Extent) -> OutWord? {
  claim (result is none) == every column in columns { read_out_word(@cell(column), extent) is none }
  claim result is none or any at, column in columns {
    result == read_out_word(@cell(column), extent)
      and every before in 0..at { read_out_word(@cell(columns[before]), extent) is none }
  }

  column = try columns.first_where(it => read_out_word(@cell(it), extent) is not none)
  read_out_word(@cell(column), extent)
}

pub fn read_rows(text: Str) -> List<Row> {
  var rows = List<Row>()
  split_rows(text, edit rows)
  rows
}

// If this fails, it has still added the rows above the faulty line.
pub fn split_rows(text: Str, edit rows: List<Row>) {
  separator = find_separator(text)
  repaired = csv.repair(text, separator, csv.Leniency { quotes: :allow_bare })
  var reader = csv.reader(repaired, separator)
  loop {
    has_row = reader.next() catch error {
      fail Problem { line: error.line, message: "This line can’t be read: {error.kind.message()}." }
    }

    if not has_row { return }
    cells = reader.row.map(cell => "{unicode.trim(cell)}")
    runs_on = reader.row.any(cell => joins_lines(cell, separator))
    if cells.any(cell => cell != "") { rows.push(Row { line: reader.line, cells, runs_on }) }
  }
}

// A remark can have a line break and a separator too. What gives stray quote marks away is a
// separator that they're up against, or a time that was meant to be a cell.
fn joins_lines(cell: Str, separator: csv.Separator) -> Bool {
  if not cell.has(separator) or cell.find_in(line_breaks) is none { return false }
  pieces = cell.split(separator).list()
  is_spaces(pieces[0]) or is_spaces(pieces[pieces.size - 1]) or pieces.any(has_line_of_time)
}

fn is_spaces(text: Str) -> Bool {
  unicode.trim(text) == "" and text.find_in(line_breaks) is none
}

fn has_line_of_time(text: Str) -> Bool {
  text.split_in(line_breaks).any(line => read_time(unicode.trim(line)) is not none)
}

// Published results often have the race's name and date above the headings, each in one cell.
pub fn without_titles(rows: [Row]) -> [Row] {
  claim result.size <= rows.size and result == rows[rows.size - result.size..]
  claim every title in rows[..rows.size - result.size] {
    title.cells.count(cell => cell != "") <= 1
  }

  first = rows.find_where(row => row.cells.count(cell => cell != "") > 1) else 0

  // Stray quote marks can make one cell of the headings and a rider. It looks like a title, but
  // then another rider's line comes where the headings should be.
  is_rider =
    rows.get(first) is some(row) and row.cells.count(cell => read_mark(cell) is not none) > 1
  if is_rider and rows[..first].find_where(title => title.runs_on) is some(at) { return rows[at..] }
  rows[first..]
}
