// The text of the sheets that several tests paste.

// Cy bridges to the leaders. Dee misses the mill, Eve stops, and Fay is never seen after the start.
pub const club_times = """
  Rider,Team,Start km 0,Mill km 10,Finish km 20
  Ann,Tern,0:00,15:00,30:00
  Bea,Tern,0:00,15:04,30:02
  Cy,Atlas,0:00,16:00,30:01
  Dee,Atlas,0:00,,32:00
  Eve,Atlas,0:00,16:01,DNF
  Fay,,0:00,,
  Gus,,0:00,16:02,32:03
  """

// Ann leads by five minutes, but isn't timed at the bridge or the dike.
pub const untimed_leader = """
  Rider,Mill,Bridge,Dike,Finish
  Ann,20:00,,,1:20:00
  Bea,25:00,45:00,1:05:00,1:25:00
  Cy,25:00,45:00,1:05:00,1:25:00
  """

pub const finish_first = """
  Pos,Bib,First,Last,Time,Gap,Mill,Club
  1,11,Ann,Lee,2:00:00,,40:00,1:20:00
  2,12,Ann,Roy,2:00:30,+0:30,40:01,1:20:11
  DNF,13,Cy,Diaz,,,40:02,
  """

pub const dead_mat = "Bib,Start,Mill,Dike,Finish\n11,0:00,20:00,,1:00:00\n12,0:00,,DNF,"

pub const rising_laps = """
  Rider,Lap 1,Lap 2,Lap 3
  Ann,20:00,20:30,21:00
  Bea,20:40,20:45,21:00
  Cy,20:00,21:25,21:30
  """

pub const short_rides = """
  Pos,Rider,Total,Lap 1,Lap 2,Lap 3
  1,Ann,1:00:00,20:00,20:00,20:00
  2,Bea,1:00:30,20:00,20:00,20:30
  3,Cy,50:00,25:00,25:00,
  4,Di,52:05,26:00,26:00,
  DNF,Ed,21:00,21:00,,
  """

pub const windy_day = """
  Rider,Status,Mill,Bridge,Finish
  Ann,,20:00,40:00,1:00:00
  Bea,,20:00,40:00,1:00:30
  Cy,DSQ,20:00,40:00,59:00
  Dee,,20:00,40:05,otl
  Eve,DNF,20:00,,
  Fay,,20:01,DNF,
  Gus,DNS,,,
  """

// Ann rides 1:30 on every lap, and so does Bea after her first.
pub fn many_laps(laps: Int, beas_first: Str) -> Text {
  headings = List.filled_by(laps, lap => "Lap {lap + 1}").join(",")
  "Rider,{headings}\nAnn{",1:30".repeat(laps)}\nBea,{beas_first}{",1:30".repeat(laps - 1)}"
}

// A sheet of 120 riders, of whom three are dropped.
pub fn big_field() -> Text {
  lines = List.filled_by(120, number => {
    "R{number},0:00,{if number < 117 { "20:00,40:00" } else { "21:30,42:00" }}"
  })

  "Rider,Start,Mill,Finish\n{lines.join("\n")}"
}

// What a generated sheet can put a rider out with. The tests spell these for themselves.
pub type Word = dnf | dns | dsq | dq | otl | abd

// What a generated sheet has between its cells.
pub table Between | text: Str {
  tab             | "\t"
  semicolon       | ";"
  bar             | "|"
  comma           | ","
}

// What a timing mat made of a rider.
pub type Read = good | zero | long_zero | nothing | stopped

// Returns a sheet of four columns, with its zeros left out from one column on.
pub fn sheet_of_reads(lines: [(Read, Read, Read, Read)], emptied_from: Int = 4) -> Text {
  var text = "Rider,A,B,C,D"
  for number, (a, b, c, d) in lines {
    text += "\nRider {number}"
    for at, read in [a, b, c, d] {
      cells: List<Text> = ["{at + 1}:00", "0:00", "00:00:00.0", "", "DNF"]
      text += ",{if read is :zero | :long_zero and at >= emptied_from { "" } else { cells[Int(read)] }}"
    }
  }

  text
}
