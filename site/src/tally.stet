// Counts the table's Places, to say how many riders finished.
import ./results { Line }

data Counts {
  finished: Int = 0,
  dnf: Int = 0,
  dns: Int = 0,
  dsq: Int = 0,
  otl: Int = 0,
  missing: Int = 0,
}

// Such as "64 finished, 5 DNF, 2 DNS, 1 DSQ".
pub fn tally(lines: [Line]) -> Text {
  counts = count_places(lines)
  others: List<(Int, Str)> = [
    (counts.dnf, "DNF"),
    (counts.dns, "DNS"),
    (counts.dsq, "DSQ"),
    (counts.otl, "OTL"),
    (counts.missing, "missing"),
  ]

  var text = "{counts.finished.with_commas()} finished"
  for (count, word) in others {
    if count > 0 { text += ", {count.with_commas()} {word}" }
  }

  text
}

fn count_places(lines: [Line]) -> Counts {
  claim result.finished == lines.count(line => line.position is not none)
  claim result.dnf == lines.count(line => line.word is some("DNF" | "ABD"))
  claim result.dns == lines.count(line => line.word is some("DNS"))
  claim result.dsq == lines.count(line => line.word is some("DSQ" | "DQ"))
  claim result.otl == lines.count(line => line.word is some("OTL"))
  claim result.missing == lines.count(line => line.word is some("missing"))

  // Nobody is left out, or counted twice.
  claim result.finished + result.dnf + result.dns + result.dsq + result.otl + result.missing
    == lines.size

  var counts = Counts {}
  for line in lines {
    match line.word {
      none => counts.finished += 1
      some("DNF" | "ABD") => counts.dnf += 1
      some("DNS") => counts.dns += 1
      some("DSQ" | "DQ") => counts.dsq += 1
      some("OTL") => counts.otl += 1
      else => counts.missing += 1
    }
  }

  counts
}
