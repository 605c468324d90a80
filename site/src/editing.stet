// Answers the editor's questions about a sheet that's being edited, even one that's refused.
import ./choices { Choices }
import ./clock { read_time }
import ./columns { Purpose }
import ./header { header_of }
import ./rows { Row, read_rows, split_rows, without_titles }
import ./statuses { read_status }

// A column as the editor lists it. Its `label` is its heading, or its number if it has none.
pub data Column { heading: Text, label: Text, purpose: Purpose }

// The columns go by as many of the sheet's lines as can be split.
pub fn list_columns(text: Str, choices: Choices) -> List<Column> {
  var split = List<Row>()
  split_rows(text, edit split) catch _ {}
  rows = without_titles(split)
  first = rows.first() else return []
  header = header_of(first.cells, rows[1..], choices)
  List.filled_by(first.cells.size, at => {
    role = header.roles[at]
    is_idle = role.purpose == :status
      and role.grounds != :choice
      and rows[1..].all(row => read_status(row.cell(at)) is none)
    purpose = if is_idle { Purpose.ignored } else { role.purpose }
    Column { heading: first.cells[at], label: header.heading(at), purpose }
  })
}

pub fn look_like_laps(columns: [Column]) -> Bool {
  columns.count(column => {
    column.purpose is :checkpoint | :finish and column.heading.lower_ascii().starts_with("lap")
  }) >= 2
}

// The choices that are left once the sheet has been edited to this text.
pub fn lasting_choices(text: Str, take choices: Choices) -> Choices {
  if text.is_blank() { return Choices {} }
  if choices.columns.is_empty() { return choices }

  // A quote mark that isn't closed yet shouldn't cost any choices.
  rows = read_rows(text) catch _ { return choices }

  // Nor should a line that's being typed above the headings, though it may pass for them.
  if rows.any(row => has_chosen_headings(row, choices)) { return choices }
  choices.keep_for(without_titles(rows).first()?.cells else [])
  choices
}

fn has_chosen_headings(row: Row, choices: Choices) -> Bool {
  choices.columns.all(choice => row.cells.get(choice.column) == choice.heading)
    and row.cells.all(cell => read_time(cell) is none)
}
