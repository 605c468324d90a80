// Reads every rider's cells at the checkpoints, since what one means can depend on the other lines.
import ./cells { Cell, read_column }
import ./header { Header }
import ./laps { ends_with_laps, find_stops, is_whole }
import ./race { Mark }
import ./rows { Row }
import ./statuses { says_out }

// Each line's cells, in the order that they're ridden. `stops` says whose finish time was blanked.
pub data CourseCells { cells: List<List<Cell>>, stops: List<Bool> }

// A finish time that only says when its rider stopped counts as missed.
pub fn cells_without_stops(header: Header, rows: [Row]) -> CourseCells {
  spec lines = read_cells(header, rows)
  claim result.stops == find_stops(lines.map(cells => written_marks(cells)), header.laps())
  claim result.cells.size == rows.size
  claim every line, row in rows { are_out_by_word(result.cells[line], header, row) }
  claim every line, cells in lines {
    every at, cell in cells {
      result.cells[line][at]
        == if result.stops[line] and at == header.laps() { :marked(:blank) } else { cell }
    }
  }

  // Nobody who lacks a lap is left with a finish time that's within 5 seconds of their laps.
  claim every cells in result.cells {
    is_whole(written_marks(cells)) or not ends_with_laps(written_marks(cells), header.laps())
  }

  var cells = read_cells(header, rows)
  laps = header.laps()
  stops = find_stops(cells.map(line => written_marks(line)), laps)
  for line, is_stop in stops {
    if is_stop { cells[line][laps] = :marked(:blank) }
  }

  CourseCells { cells, stops }
}

// Reads each line's cell at each checkpoint, a column at a time.
fn read_cells(header: Header, rows: [Row]) -> List<List<Cell>> {
  claim result.size == rows.size
  claim every line, row in rows { are_out_by_word(result[line], header, row) }
  claim every line in 0..rows.size {
    every at, column in header.course() {
      result[line][at]
        == read_column(rows.map(row => row.cell(column)), at, at < header.laps())[line]
    }
  }

  (course, laps) = (header.course(), header.laps())
  columns = List.filled_by(course.size, at => {
    read_column(rows.map(row => row.cell(course[at])), at, at < laps)
  })

  List.filled_by(rows.size, line => columns.map(column => column[line]))
}

// The marks before any laps are added up. A refused cell's is never used, since its line is
// refused.
pub fn written_marks(cells: [Cell]) -> List<Mark> {
  claim result.size == cells.size
  claim every at, cell in cells {
    if cell is :marked(mark) { result[at] == mark }
  }

  cells.map(cell => if cell is :marked(mark) { mark } else { Mark.blank })
}

// There's a cell for each checkpoint, and it's out just if the row has a word such as DNF there.
pub spec fn are_out_by_word(cells: [Cell], header: Header, row: Row) -> Bool {
  cells.size == header.course().size and every at, column in header.course() {
    (cells[at] == :marked(:out)) == says_out(row.cell(column))
  }
}
