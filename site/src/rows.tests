import ./helpers/reading { problems_in, race_in }
import ./helpers/sheets { Between }
import ./race { Checkpoint }
import ./sheet { read_sheet }

test "a title above the headings is passed over" {
  race = race_in("Spring Classic\t\t\n12 April\nRider\tA\tB\nAnn\t1:00\t2:00")
  expect race.riders.map(rider => rider.name) == ["Ann"]
}

const quote_message =
  "A quote mark joins this line to the next. Take it out, or keep the cell on one line."

test "ditto marks on two lines don't make one rider of them" {
  text = "Rider|Team|A|B\nAnn|Tern|1:00|2:00\nBea|\"|1:01|2:01\nCy|\"|1:30|2:30"
  expect problems_in(text.replace("|", each("\t", ",", ";")))
    == ["3: A quote mark joins this line to the next. Take it out, or keep the cell on one line."]
}

test "a heading or a remark may still be wrapped onto two lines" {
  race = race_in("Rider,\"Mill,\nkm 3\",B,Remark\nAnn,1:00,2:00,\"Flat\ntyre\"\nBea,1:00,2:05,")
  expect race.riders.map(rider => rider.name) == ["Ann", "Bea"]
  expect race.checkpoints[0] == Checkpoint { name: "Mill", km: 3.0 }
}

test "a remark or a heading may have both a line break and a separator" {
  text = "Rider|A|B|Remark\nAnn|10:00|20:00|\"Puncture| km 40\nchanged bike\"\nBea|10:00|20:00|"
  expect race_in(text.replace("|", each(",", "\t", ";"))).riders.map(rider => rider.name)
    == ["Ann", "Bea"]
  expect race_in("Rider,\"Mill,\nkm 20\",\"Finish,\nkm 40\"\nAnn,10:00,20:00").checkpoints
    == [Checkpoint { name: "Mill", km: 20.0 }, Checkpoint { name: "Finish", km: 40.0 }]
}

test "stray quote marks are refused, among the headings as among the riders" {
  (text, line) = each(
    ("Rider|A|B|\"\nAnn|10:00|20:00|\"\nBea|10:01|20:01|", 1),
    ("Rider|Team|A|B\nAnn|Tern|10:00|20:00\nBea|\"||\nCy|\"|10:01|20:00", 3),
    ("Rider|A|B\n\"Ann|10:00|20:00\nBea\"|10:01|20:01", 2),
  )
  expect problems_in(text.replace("|", each(",", "\t", ";"))) == ["{line}: {quote_message}"]
}

type Scrap = separator | line_feed | crlf | space | word | time

// A slow model of which quoted cells are refused.
fn looks_like_lines(scraps: [Scrap]) -> Bool {
  solid = scraps.filter(scrap => scrap != :space)
  if not solid.has(:separator) or not solid.any(scrap => scrap is :line_feed | :crlf) {
    return false
  }

  if solid[0] == :separator or solid[solid.size - 1] == :separator { return true }
  var is_time = false, size = 0
  for scrap in solid + [Scrap.separator] {
    if scrap is :word | :time {
      (is_time, size) = (scrap == :time, size + 1)
    } else if is_time and size == 1 {
      return true
    } else {
      size = 0
    }
  }

  false
}

test "a quoted cell is refused exactly when it looks like the end of one line and more" (
  scraps: List<Scrap>,
  between: Between,
  is_heading: Bool,
) {
  separator = "{between.text}"
  texts: List<Text> = [separator, "\n", "\r\n", " ", "flat", "10:00"]
  cell = scraps.map(scrap => texts[Int(scrap)]).join("")
  (heading, remark) = if is_heading { (cell, "") } else { ("Remark", cell) }
  text =
    "Rider|A|B|\"{heading}\"\nAnn|1:00|2:00|\"{remark}\"\nBea|1:00|2:00|".replace("|", separator)
  if looks_like_lines(scraps) {
    expect problems_in(text) == ["{if is_heading { 1 } else { 2 }}: {quote_message}"]
  } else if read_time(cell.trim()) is none {
    expect race_in(text).riders.map(rider => rider.name) == ["Ann", "Bea"]
  }
}

test "no pair of stray quote marks loses a rider who has times" {
  var cells = "Rider,A,B,Remark,Ann,1:00,2:00,,Bea,1:01,2:01,ok,Cy,1:02,2:02,".split(',')
    .list()
    .map(cell => "{cell}")
  first = each(0..cells.size)
  last = each(first..cells.size)
  cells[first] = "\"{cells[first]}"
  cells[last] += "\""
  separator = each(",", "\t", ";")
  text = cells.chunks(4).list().map(line => line.join(separator)).join("\n")
  if read_sheet(text) is :readable(race, _) { expect race.riders.size == 3 }
}

test "the limits of the rule for quoted cells are as README.md gives them" {
  expect problems_in("Rider,A,B,Remark\nAnn,1:00,2:00,\"Puncture, 41:10\nnew bike\"")
    == ["2: {quote_message}"]
  expect race_in("Rider,Team,A,B\nAnn,\"Tern,,\nBea,Tern\",10:01,20:00").riders.size == 1
}

test "headings that a quote mark has made one cell aren't passed over as a title" {
  text = "\"Rider,A,B\nAnn,1:00,2:00\"\n{each("Bea,1:00,2:00", "Bea,DNS,")}\nCy,1:00,2:00"
  expect problems_in(text) == ["1: {quote_message}"]
  expect race_in("\"Spring Classic, 12 April\n10:00\"\nRider,A,B\nAnn,1:00,2:00").riders.size == 1
}
