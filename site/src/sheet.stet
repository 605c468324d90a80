// Reads the times that an organizer pastes: a line of headings, and then a line for each rider.
import ./choices { Choices }
import ./course_cells { CourseCells, cells_without_stops }
import ./header { read_header }
import ./notes { notes_on }
import ./race { Race, Rider }
import ./rider_line { is_only_out_by_word, is_read_from, is_sound, read_rider }
import ./rows { Problem, Row, read_rows, without_titles }

pub type Reading = readable(race: Race, notes: List<Text>) | faulty(problems: List<Problem>)

pub fn read_sheet(text: Str, choices: Choices = Choices {}) -> Reading {
  claim if result is :readable(race, _) {
    read_rows(text) returns rows and is_race_of(race, without_titles(rows), choices)
  }

  claim if read_rows(text) returns rows and is_sound_sheet(without_titles(rows), choices) {
    result is :readable(_, _)
  }

  read_race(without_titles(read_rows(text)), choices) catch problem { :faulty([problem]) }
}

// This fails at a problem with the whole sheet, but collects those of the riders.
fn read_race(rows: [Row], choices: Choices) -> Reading {
  claim (succeeds and result is :readable(_, _)) == is_sound_sheet(rows, choices)
  claim if succeeds and result is :readable(race, _) { is_race_of(race, rows, choices) }

  header = read_header(rows, choices)
  CourseCells { cells, stops } = cells_without_stops(header, rows[1..])
  var riders = List<Rider>(), problems = List<Problem>()
  for done, row in rows[1..] {
    invariant problems.is_empty()
      == every number in 1..done + 1 { is_sound(header, rows[number], cells[number - 1]) }
    invariant riders.size + problems.size == done
    invariant if problems.is_empty() {
      every number, rider in riders {
        is_read_from(rider, header, rows[number + 1], cells[number])
          and is_only_out_by_word(rider, header, rows[number + 1])
      }
    }

    rider = read_rider(header, row, cells[done]) catch problem {
      problems.push(problem)
      continue
    }

    riders.push(rider)
  }

  if not problems.is_empty() { return :faulty(problems) }
  race = Race { checkpoints: header.checkpoints(), riders }
  :readable(race, notes_on(header, rows[1..], cells, stops, race))
}

// Each line below the headings is one rider, in the same order.
spec fn is_race_of(race: Race, rows: [Row], choices: Choices) -> Bool {
  opaque
  read_header(rows, choices) returns header
    and race.checkpoints.size == header.course().size >= 2
    and race.riders.size == rows.size - 1 >= 1
    and cells_without_stops(header, rows[1..]) returns _
    and every number, rider in race.riders {
      is_read_from(
        rider,
        header,
        rows[number + 1],
        cells_without_stops(header, rows[1..]).cells[number],
      ) and is_only_out_by_word(rider, header, rows[number + 1])
    }
}

spec fn is_sound_sheet(rows: [Row], choices: Choices) -> Bool {
  opaque
  read_header(rows, choices) returns header
    and cells_without_stops(header, rows[1..]) returns _
    and every number in 1..rows.size {
      is_sound(header, rows[number], cells_without_stops(header, rows[1..]).cells[number - 1])
    }
}
