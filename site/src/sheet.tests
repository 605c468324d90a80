import ./helpers/reading { choices_for, notes_in, problems_in, race_in, table_in, tally_in }
import ./helpers/sheets { Between }
import ./race { Mark }

test "an empty cell, a dash or a short line is only a blank" {
  race = race_in("Rider,A,B,C\nAnn,1:00,2:00,3:00\nBea,,-,?\nCy,1:00\nDee,1:00,dnf,")
  expect race.riders[1].marks == [:blank, :blank, :blank]
  expect race.riders[2].marks == [:timed(60_000), :blank, :blank]
  expect race.riders[3].marks == [:timed(60_000), :out, :blank]
}

test "a DNF in a status column applies after the last time, but one in a name or team doesn't" {
  race = race_in("Pos,Rider,Team,A,B,C\n1,Ann,,1:00,2:00,3:00\nDNF,Bea,,,2:00,\n3,Abd,DNS,1:00,,")
  expect race.riders[1].marks == [:blank, :timed(120_000), :out]
  expect race.riders[2].marks == [:timed(60_000), :blank, :blank]
}

test "each faulty rider is reported, by the line as it was pasted" {
  text = """
    Rider,A,B

    Ann,1:00,2:00
    Bea,1:00,2.00
    ,,
    Cy,2:00,1:59
    Dee,DNF,2:00
    ,1:00,2:00
    Eve,1:00,2:00,3:00
    """

  expect problems_in(text) == [
    "4: Bea at B: “2.00” isn’t a time. Write one like 1:02:03, or DNF, or nothing.",
    "6: Cy at B: 1:59 isn’t later than 2:00, the time before it.",
    "7: Dee at B: there’s a time here, but the rider was already marked out.",
    "8: This rider has no name.",
    "9: Eve has more cells than there are headings.",
  ]
}

test "a sheet with the wrong shape says what it needs" {
  expect problems_in(" \n") == ["1: There are no times here yet."]
  expect problems_in("Rider,A,B") == ["1: Add a line for each rider below the headings."]
  expect problems_in("Ann,1:00,2:00")[0].contains("should name the columns")
  expect problems_in("Rider,A,B\nAnn,1:00,120")[0].contains("at least two columns of times")
  expect problems_in("Bib,A,B\n7,1:00,2:00")[0].contains("No column has the riders’ names")
}

test "the organizer is told what was left out or guessed" {
  expect notes_in("Rider,A,B\nAnn,1:00,2:00").is_empty()
  expect notes_in("Rider,A km 9,Dead mat,B km 3,Gap\nAnn,1:00,,2:00,0:00\nAnn,1:00,,2:05,0:05") == [
    "Not used as checkpoints: Dead mat, Gap.",
    "The checkpoints are evenly spaced, since their distances are incomplete or out of order.",
    "Ann is on 2 lines, and counts as that many riders.",
  ]
}

type Piece = comma | line | quote | tab | word | early | late | out

test "any jumble is either read or explained" (pieces: List<Piece>) {
  words: List<Text> = [",", "\n", "\"", "\t", "Ann", "1:00", "2:00", "DNF"]
  match read_sheet("Rider,A,B\nBea,1:00,2:00\n" + pieces.map(piece => words[Int(piece)]).join("")) {
    :readable(race, _) => expect race.checkpoints.size >= 2 and race.riders.size >= 1
    :faulty(problems) => expect not problems.is_empty()
  }
}

// What an organizer might put in a cell. A time is this many milliseconds after the one before.
type Entry = time(Stride) | empty | dash | dnf
type Stride = Int where 1 <= it <= 5_000_000
type Name = plain | accented | with_comma | with_quotes | like_a_status
data Line { name: Name, entries: (Entry, Entry, Entry), has_status: Bool, is_spaced: Bool }

table name_of(name: Name) -> Str {
  :plain         => "Ann Lee"
  :accented      => "Zoë Ørsted"
  :with_comma    => "Lee, Ann; Jr"
  :with_quotes   => "Ann \"Al\" Lee"
  :like_a_status => "Abd"
}

// Returns the line's cells, and the rider that they should be read as.
fn write_line(line: Line) -> (List<Text>, Rider) {
  var cells: List<Text> = ["\"{name_of(line.name).replace("\"", "\"\"")}\""]
  var marks = List<Mark>(), clock = 0, timed = 0
  for entry in [line.entries.0, line.entries.1, line.entries.2] {
    (cell, mark): (Text, Mark) = match entry {
      :time(stride) if not marks.has(:out) => {
        (clock, timed) = (clock + stride, marks.size + 1)
        (
          "{clock / 60_000}:{(clock / 1000 % 60).zero_pad(2)}.{(clock % 1000).zero_pad(3)}",
          :timed(clock),
        )
      }
      :dnf => ("DNF", :out)
      :dash => ("-", :blank)
      else => ("", :blank)
    }

    cells.push(if line.is_spaced { " {cell} " } else { cell })
    marks.push(mark)
  }

  if line.has_status { cells.push("otl") }
  if line.has_status and timed < 3 and not marks.has(:out) { marks[timed] = :out }
  status: Text? = if line.has_status { "OTL" } else { none }
  has_dnf = [line.entries.0, line.entries.1, line.entries.2].has(:dnf)
  out_word: Text? = if has_dnf { "DNF" } else { none }
  (cells, Rider { name: name_of(line.name), status, out_word, marks })
}

test "each pasted line comes back as its rider" (
  lines: List<Line>,
  between: Between,
  has_title: Bool,
) {
  separator = "{between.text}"
  var text = if has_title { "Spring Classic\r\n" } else { "" }
  text += "Rider|A|B|C|Status\r\nFirst|0:01|0:02|0:03|\r\n".replace("|", separator)
  var riders: List<Rider> = [
    Rider { name: "First", marks: [:timed(1000), :timed(2000), :timed(3000)] },
  ]
  for line in lines {
    (cells, rider) = write_line(line)
    text += "{cells.join(separator)}\r\n{if line.is_spaced { "\r\n" } else { "" }}"
    riders.push(rider)
  }

  expect race_in(text).riders == riders
}

test "a time isn't taken for a team, when a line skips that cell or a checkpoint is called Club" {
  advice = "is a time. Look for a cell that’s left out, or rename the column if it’s a checkpoint."
  expect problems_in("Rider,Team,A,B,C\nAnn,Tern,1:00,2:00,3:00\nBea,1:00,2:00,3:00")
    == ["3: Under Team, “1:00” {advice}"]
  expect problems_in("Rider,Club,Mill,Finish\nAnn,0:00,2:00,3:00")
    == ["2: Under Club, “0:00” {advice}"]
}

test "after the first checkpoint a zero is a missed time, and a column of them isn't used" {
  text = "Rider,Start,Mill,Dike,Finish\nAnn,0:00,20:00,0:00,40:00\nBea,0:00,00:00:00,0:00,40:00"
  race = race_in(text)
  expect race.checkpoints.map(checkpoint => checkpoint.name) == ["Start", "Mill", "Finish"]
  expect race.riders[1].marks == [:timed(0), :blank, :timed(2_400_000)]
  expect notes_in(text) == ["Not used as checkpoints: Dike."]
}

test "a zero at the first checkpoint is a time, with a note if fewer than half are" {
  text = "Rider,Mill km 9,B km 20\nAnn,20:00,40:00\nBea,0:00:00,40:00\nCy,,40:00"
  expect race_in(text).riders[1].marks[0] == :timed(0)
  expect notes_in(text).is_empty()
  expect notes_in("{text}\nDee,20:01,40:00")
    == ["At Mill km 9, zero is taken as the time of Bea. Empty the cell if the time was missed."]
}

type Read = good | zero | long_zero | nothing | stopped

// Returns a sheet of four columns, with its zeros left out from one column on.
fn sheet_of_reads(lines: [(Read, Read, Read, Read)], emptied_from: Int = 4) -> Text {
  var text = "Rider,A,B,C,D"
  for number, (a, b, c, d) in lines {
    text += "\nRider {number}"
    for at, read in [a, b, c, d] {
      cells: List<Text> = ["{at + 1}:00", "0:00", "00:00:00.0", "", "DNF"]
      text += ",{if read is :zero | :long_zero and at >= emptied_from { "" } else { cells[Int(read)] }}"
    }
  }

  text
}

test "a zero after the first column of times reads just as an empty cell does" (
  lines: List<(Read, Read, Read, Read)>,
) {
  first = lines
      .filter_map(((a, b, c, d)) => {
        [a, b, c, d].find_where(read => read is :good | :zero | :long_zero)
      })
      .min()
    else 0
  expect read_sheet(sheet_of_reads(lines))
    == read_sheet(sheet_of_reads(lines, emptied_from: first + 1))
}

test "a note names each zero at the first checkpoint, just if they're under half of its times" (
  firsts: List<Read>,
) {
  lines = ([Read.good] + firsts)
    .filter(read => read != :stopped)
    .map(read => (read, Read.good, Read.good, Read.good))
  zeros = lines.count(line => line.0 is :zero | :long_zero)
  notes = notes_in(sheet_of_reads(lines))
  expect notes.size == if 0 < zeros < lines.count(line => line.0 == :good) { 1 } else { 0 }
  for note in notes {
    words = note.replace(",", " ").replace(".", " ")
    for number, line in lines {
      expect words.contains("Rider {number} ") == (line.0 is :zero | :long_zero)
    }
  }
}

test "a subheading or a footer stays a rider, and a note says so" {
  text = "Rider,Mill,Finish\nElite{each(",,", "")}\nAnn,20:00,40:00\nBea,0:00:00,40:00\n"
    + "Cy,20:01,40:00\nDee,DNS,\nTimed by Acme"
  sheet = text.replace(",", each(",", "\t", ";"))
  expect race_in(sheet).riders.size == 6
  expect notes_in(sheet) == [
    "At Mill, zero is taken as the time of Bea. Empty the cell if the time was missed.",
    "Elite and Timed by Acme have no time and no word such as DNS, so they count as missing riders.",
  ]
}

test "a note names just the lines with no time and no word such as DNS" (
  lines: List<(Read, Read, Read, Read)>,
) {
  all = [(Read.good, Read.good, Read.nothing, Read.nothing)] + lines
  :readable(_, notes) = read_sheet(sheet_of_reads(all)) else return
  words = notes.filter(note => note.contains("missing rider")).join(" ").replace(",", " ")
  for number, (a, b, c, d) in all {
    is_bare = a == :nothing and [b, c, d].all(read => read is :nothing | :zero | :long_zero)
    expect words.contains("Rider {number} ") == is_bare
  }
}

test "a status keeps a line out of that note, but a team that's spelled like one doesn't" {
  expect notes_in("Pos,Rider,Team,A,B\n1,Ann,,1:00,2:00\nDNS,Bea,,,\n,Cy,ABD,-,")[1..]
    == ["Cy has no time and no word such as DNS, so that line counts as a missing rider."]
}

const failed_mat = """
  Rider,Mill,Bridge,Dike,Finish
  Ann,20:00,40:00,,1:20:00
  Bea,20:00,,DNF,
  Cy,20:00,40:00,DSQ,1:19:00
  """

test "a DNF at a mat that failed doesn't retire a rider at the checkpoint that she missed before it" {
  expect table_in(failed_mat) == [
    "Mill|Bridge|Finish",
    "1|Ann|+0:00|+0:00|+1:00",
    "DNF|Bea|+0:00|missing|out",
    "DSQ|Cy|+0:00|+0:00|+0:00",
  ]

  expect notes_in(failed_mat) == ["Not used as checkpoints: Dike."]
  expect table_in(failed_mat.replace("Dike", "Status"))[2] == "DNF|Bea|+0:00|out|out"

  // A Finish time isn't a Checkpoint column, so Dike is no longer between two.
  expect table_in(failed_mat, choices_for(failed_mat, [("Finish", :finish)]))[2]
    == "DNF|Bea|+0:00|out|out"
}

test "the notes on stops, on unused laps and on lines with no time each name their own riders" {
  text = """
    Rider,Total,Lap 1,Lap 2,Lap 3
    Ann,1:00:00,20:00,20:00,20:00
    Bea,,20:00,,20:00
    Cy,40:30,,40:30,
    Di,,,,
    """
  choices = choices_for(text, [("Total", :finish), ("Lap 3", :ignored)], :lap_times)
  expect tally_in(text, choices) == "1 finished, 3 missing"
  expect notes_in(text, choices) == [
    "Not used as checkpoints: Lap 3.",
    "For Cy, the Finish time is within 5 seconds of the sum of their laps. "
      + "It only says when they stopped, so it counts as missed.",
    "After a missed lap the sum is unknown, so the later laps of Cy went unused.",
    "Di has no time and no word such as DNS, so that line counts as a missing rider.",
  ]
}
