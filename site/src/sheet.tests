import ./helpers/reading { notes_in, problems_in, race_in }
import ./helpers/sheets { Between, Read, sheet_of_reads }
import ./race { Mark }

test "an empty cell, a dash or a short line is only a blank" {
  race = race_in("Rider,A,B,C\nAnn,1:00,2:00,3:00\nBea,,-,?\nCy,1:00\nDee,1:00,dnf,")
  expect race.riders[1].marks == [:blank, :blank, :blank]
  expect race.riders[2].marks == [:timed(60_000), :blank, :blank]
  expect race.riders[3].marks == [:timed(60_000), :out, :blank]
}

test "each faulty rider is reported, by the line as it was pasted" {
  text = """
    Rider,A,B

    Ann,1:00,2:00
    Bea,1:00,2.00
    ,,
    Cy,2:00,1:59
    Dee,DNF,2:00
    ,1:00,2:00
    Eve,1:00,2:00,3:00
    """

  expect problems_in(text) == [
    "4: Bea at B: “2.00” isn’t a time. Write one like 1:02:03, or DNF, or nothing.",
    "6: Cy at B: 1:59 isn’t later than 2:00, the time before it.",
    "7: Dee at B: there’s a time here, but the rider was already marked out.",
    "8: This rider has no name.",
    "9: Eve has more cells than there are headings.",
  ]
}

test "a sheet with the wrong shape says what it needs" {
  expect problems_in(" \n") == ["1: There are no times here yet."]
  expect problems_in("Rider,A,B") == ["1: Add a line for each rider below the headings."]
  expect problems_in("Ann,1:00,2:00")[0].contains("should name the columns")
  expect problems_in("Rider,A,B\nAnn,1:00,120")[0].contains("at least two columns of times")
  expect problems_in("Bib,A,B\n7,1:00,2:00")[0].contains("No column has the riders’ names")
}

type Piece = comma | line | quote | tab | word | early | late | out

test "any jumble is either read or explained" (pieces: List<Piece>) {
  words: List<Text> = [",", "\n", "\"", "\t", "Ann", "1:00", "2:00", "DNF"]
  match read_sheet("Rider,A,B\nBea,1:00,2:00\n" + pieces.map(piece => words[Int(piece)]).join("")) {
    :readable(race, _) => expect race.checkpoints.size >= 2 and race.riders.size >= 1
    :faulty(problems) => expect not problems.is_empty()
  }
}

// What an organizer might put in a cell. A time is this many milliseconds after the one before.
type Entry = time(Stride) | empty | dash | dnf
type Stride = Int where 1 <= it <= 5_000_000
type Name = plain | accented | with_comma | with_quotes | like_a_status
data Line { name: Name, entries: (Entry, Entry, Entry), has_status: Bool, is_spaced: Bool }

table name_of(name: Name) -> Str {
  :plain         => "Ann Lee"
  :accented      => "Zoë Ørsted"
  :with_comma    => "Lee, Ann; Jr"
  :with_quotes   => "Ann \"Al\" Lee"
  :like_a_status => "Abd"
}

// Returns the line's cells, and the rider that they should be read as.
fn write_line(line: Line) -> (List<Text>, Rider) {
  var cells: List<Text> = ["\"{name_of(line.name).replace("\"", "\"\"")}\""]
  var marks = List<Mark>(), clock = 0, timed = 0
  for entry in [line.entries.0, line.entries.1, line.entries.2] {
    (cell, mark): (Text, Mark) = match entry {
      :time(stride) if not marks.has(:out) => {
        (clock, timed) = (clock + stride, marks.size + 1)
        (
          "{clock / 60_000}:{(clock / 1000 % 60).zero_pad(2)}.{(clock % 1000).zero_pad(3)}",
          :timed(clock),
        )
      }
      :dnf => ("DNF", :out)
      :dash => ("-", :blank)
      else => ("", :blank)
    }

    cells.push(if line.is_spaced { " {cell} " } else { cell })
    marks.push(mark)
  }

  if line.has_status { cells.push("otl") }
  if line.has_status and timed < 3 and not marks.has(:out) { marks[timed] = :out }
  status_word: Text? = if line.has_status { "OTL" } else { none }
  has_dnf = [line.entries.0, line.entries.1, line.entries.2].has(:dnf)
  checkpoint_word: Text? = if has_dnf { "DNF" } else { none }
  (cells, Rider { name: name_of(line.name), status_word, checkpoint_word, marks })
}

test "each pasted line comes back as its rider" (
  lines: List<Line>,
  between: Between,
  has_title: Bool,
) {
  separator = "{between.text}"
  var text = if has_title { "Spring Classic\r\n" } else { "" }
  text += "Rider|A|B|C|Status\r\nFirst|0:01|0:02|0:03|\r\n".replace("|", separator)
  var riders: List<Rider> = [
    Rider { name: "First", marks: [:timed(1000), :timed(2000), :timed(3000)] },
  ]
  for line in lines {
    (cells, rider) = write_line(line)
    text += "{cells.join(separator)}\r\n{if line.is_spaced { "\r\n" } else { "" }}"
    riders.push(rider)
  }

  expect race_in(text).riders == riders
}

test "a time isn't taken for a team, when a line skips that cell or a checkpoint is called Club" {
  advice = "is a time. Look for a cell that’s left out, or rename the column if it’s a checkpoint."
  expect problems_in("Rider,Team,A,B,C\nAnn,Tern,1:00,2:00,3:00\nBea,1:00,2:00,3:00")
    == ["3: Under Team, “1:00” {advice}"]
  expect problems_in("Rider,Club,Mill,Finish\nAnn,0:00,2:00,3:00")
    == ["2: Under Club, “0:00” {advice}"]
}

test "after the first checkpoint a zero is a missed time, and a column of them isn't used" {
  text = "Rider,Start,Mill,Dike,Finish\nAnn,0:00,20:00,0:00,40:00\nBea,0:00,00:00:00,0:00,40:00"
  race = race_in(text)
  expect race.checkpoints.map(checkpoint => checkpoint.name) == ["Start", "Mill", "Finish"]
  expect race.riders[1].marks == [:timed(0), :blank, :timed(2_400_000)]
  expect notes_in(text) == ["Not used as checkpoints: Dike."]
}

test "a zero after the first column of times reads just as an empty cell does" (
  lines: List<(Read, Read, Read, Read)>,
) {
  first = lines
      .filter_map(((a, b, c, d)) => {
        [a, b, c, d].find_where(read => read is :good | :zero | :long_zero)
      })
      .min()
    else 0
  expect read_sheet(sheet_of_reads(lines))
    == read_sheet(sheet_of_reads(lines, emptied_from: first + 1))
}
