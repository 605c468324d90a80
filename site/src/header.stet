// Reads a sheet's headings, which say what each column is for.
import ./choices { Choices, Timing }
import ./clock { read_time }
import ./columns { Purpose, Role, find_roles, read_checkpoint }
import ./race { Checkpoint }
import ./rows { Problem, Row, stray_quote }
import ./statuses { read_status }
import ./words { listed }

pub data Header { headings: List<Text>, roles: List<Role>, timing: Timing }

pub fn read_header(rows: [Row], choices: Choices) -> Header {
  claim if succeeds {
    rows.size >= 2
      and not rows[0].runs_on
      and result.headings == rows[0].cells
      and result.roles == choices.overrule(
        rows[0].cells,
        find_roles(rows[0].cells, rows[1..].map(row => row.cells)),
      )
      and result.timing == choices.timing
      and result.columns(:finish).size <= 1
      and result.course().size >= 2
  }

  first = rows.first() else fail Problem { line: 1, message: "There are no times here yet." }
  header = header_of(first.cells, rows[1..], choices)
  message = if first.runs_on {
    stray_quote
  } else if first.cells.any(cell => read_time(cell) is not none) {
    "The first line should name the columns, as in “Rider, Start, Bridge km 40, Finish”."
  } else if rows.size == 1 {
    "Add a line for each rider below the headings."
  } else if header.columns(:finish).size > 1 {
    headings = listed(header.columns(:finish).map(column => header.heading(column)))
    "Only one column can be the Finish time, but it’s chosen for {headings}."
  } else if header.course().size < 2 {
    "It takes at least two columns of times, written like 1:02:03 or 62:03."
  } else if header.columns(:name).is_empty() {
    "No column has the riders’ names. Choose Name for one, or add one with the heading “Rider”."
  } else {
    return header
  }

  fail Problem { line: first.line, message }
}

pub fn header_of(headings: [Text], rows: [Row], choices: Choices) -> Header {
  found = find_roles(headings, rows.map(row => row.cells))
  Header { headings, roles: choices.overrule(headings, found), timing: choices.timing }
}

pub fn Header.columns(self, purpose: Purpose) -> List<Int> {
  claim result == range_list(0, @roles.size).filter(at => @roles[at].purpose == purpose)

  List.filled_by(@roles.size, at => at).filter(at => @roles[at].purpose == purpose)
}

// The checkpoints' columns, in the order that they're ridden.
pub fn Header.course(self) -> List<Int> {
  claim result == @columns(:checkpoint) + @columns(:finish)

  @columns(:checkpoint) + @columns(:finish)
}

// How many checkpoints have laps. They come first, since a finish time is always a race time.
pub fn Header.laps(self) -> Size {
  claim result == if @timing == :race_times { 0 } else { @course().size - @columns(:finish).size }

  if @timing == :lap_times { @columns(:checkpoint).size } else { 0 }
}

pub fn Header.heading(self, column: Int) -> Text {
  if @headings[column] == "" { "Column {column + 1}" } else { @headings[column] }
}

pub fn Header.checkpoints(self) -> List<Checkpoint> {
  @course().map(column => {
    checkpoint = read_checkpoint(@heading(column))
    if @roles[column].purpose == :finish {
      Checkpoint { ..checkpoint, name: "Finish" }
    } else {
      checkpoint
    }
  })
}

// The first checkpoint that a status can put this row's rider out at. A word at a failed mat says
// nothing of the checkpoints before it.
pub fn Header.earliest_out(self, row: Row) -> Size {
  spec mat = @columns(:status).first_where(column => @is_out_at_mat(row, column))
  claim if mat is some(column) {
    @columns(:checkpoint).get(result) is some(next)
      and next > column
      and every before in @columns(:checkpoint)[..result] { before < column }
  } else {
    result == 0
  }

  column = @columns(:status).first_where(it => @is_out_at_mat(row, it)) else return 0
  @columns(:checkpoint).find_where(it => it > column)
    else panic("a failed mat has a checkpoint to its right")
}

fn Header.is_out_at_mat(self, row: Row, column: Int) -> Bool {
  read_status(row.cell(column)) is not none and @is_failed_mat(column)
}

// A checkpoint whose mat failed has no times, so the DNFs there make it a column of statuses.
fn Header.is_failed_mat(self, column: Int) -> Bool {
  @roles[column] == Role { purpose: :status, grounds: :contents }
    and @columns(:checkpoint).any(it => it < column)
    and @columns(:checkpoint).any(it => it > column)
}
