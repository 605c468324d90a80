import ./helpers/reading { choices_for, notes_in, race_in, tally_in }
import ./helpers/sheets { Read, sheet_of_reads }
import ./sheet { read_sheet }

test "the organizer is told what was left out or guessed" {
  expect notes_in("Rider,A,B\nAnn,1:00,2:00").is_empty()
  expect notes_in("Rider,A km 9,Dead mat,B km 3,Gap\nAnn,1:00,,2:00,0:00\nAnn,1:00,,2:05,0:05") == [
    "Not used as checkpoints: Dead mat, Gap.",
    "The checkpoints are evenly spaced, since their distances are incomplete or out of order.",
    "Ann is on 2 lines, and counts as that many riders.",
  ]
}

test "the notes on stops, on unused laps and on lines with no time each name their own riders" {
  text = """
    Rider,Total,Lap 1,Lap 2,Lap 3
    Ann,1:00:00,20:00,20:00,20:00
    Bea,,20:00,,20:00
    Cy,40:30,,40:30,
    Di,,,,
    """
  choices = choices_for(text, [("Total", :finish), ("Lap 3", :ignored)], :lap_times)
  expect tally_in(text, choices) == "1 finished, 3 missing"
  expect notes_in(text, choices) == [
    "Not used as checkpoints: Lap 3.",
    "For Cy, the Finish time is within 5 seconds of the sum of their laps. "
      + "It only says when they stopped, so it counts as missed.",
    "After a missed lap the sum is unknown, so the later laps of Cy went unused.",
    "Di has no time and no word such as DNS, so that line counts as a missing rider.",
  ]
}

test "a zero at the first checkpoint is a time, with a note if fewer than half are" {
  text = "Rider,Mill km 9,B km 20\nAnn,20:00,40:00\nBea,0:00:00,40:00\nCy,,40:00"
  expect race_in(text).riders[1].marks[0] == :timed(0)
  expect notes_in(text).is_empty()
  expect notes_in("{text}\nDee,20:01,40:00")
    == ["At Mill km 9, zero is taken as the time of Bea. Empty the cell if the time was missed."]
}

test "a note names each zero at the first checkpoint, just if they're under half of its times" (
  firsts: List<Read>,
) {
  lines = ([Read.good] + firsts)
    .filter(read => read != :stopped)
    .map(read => (read, Read.good, Read.good, Read.good))
  zeros = lines.count(line => line.0 is :zero | :long_zero)
  notes = notes_in(sheet_of_reads(lines))
  expect notes.size == if 0 < zeros < lines.count(line => line.0 == :good) { 1 } else { 0 }
  for note in notes {
    words = note.replace(",", " ").replace(".", " ")
    for number, line in lines {
      expect words.contains("Rider {number} ") == (line.0 is :zero | :long_zero)
    }
  }
}

test "a subheading or a footer stays a rider, and a note says so" {
  text = "Rider,Mill,Finish\nElite{each(",,", "")}\nAnn,20:00,40:00\nBea,0:00:00,40:00\n"
    + "Cy,20:01,40:00\nDee,DNS,\nTimed by Acme"
  sheet = text.replace(",", each(",", "\t", ";"))
  expect race_in(sheet).riders.size == 6
  expect notes_in(sheet) == [
    "At Mill, zero is taken as the time of Bea. Empty the cell if the time was missed.",
    "Elite and Timed by Acme have no time and no word such as DNS, so they count as missing riders.",
  ]
}

test "a note names just the lines with no time and no word such as DNS" (
  lines: List<(Read, Read, Read, Read)>,
) {
  all = [(Read.good, Read.good, Read.nothing, Read.nothing)] + lines
  :readable(_, notes) = read_sheet(sheet_of_reads(all)) else return
  words = notes.filter(note => note.contains("missing rider")).join(" ").replace(",", " ")
  for number, (a, b, c, d) in all {
    is_bare = a == :nothing and [b, c, d].all(read => read is :nothing | :zero | :long_zero)
    expect words.contains("Rider {number} ") == is_bare
  }
}

test "a status keeps a line out of that note, but a team that's spelled like one doesn't" {
  expect notes_in("Pos,Rider,Team,A,B\n1,Ann,,1:00,2:00\nDNS,Bea,,,\n,Cy,ABD,-,")[1..]
    == ["Cy has no time and no word such as DNS, so that line counts as a missing rider."]
}
