import ./choices { Choices }
import ./clock { read_time }
import ./helpers/reading {
  as_laps, choices_for, notes_in, problems_in, race_in, story_in, table_in, tally_in,
}
import ./helpers/sheets { rising_laps, short_rides }
import ./words { headline }

test "laps are only added up when that's chosen" {
  expect table_in(rising_laps)[1..]
    == ["1|Ann|+0:00|+0:00|+0:00", "1|Bea|+0:40|+0:15|+0:00", "3|Cy|+0:00|+0:55|+0:30"]
  expect table_in(rising_laps, as_laps)[1..]
    == ["1|Ann|+0:00|+0:00|+0:00", "2|Bea|+0:40|+0:55|+0:55", "3|Cy|+0:00|+0:55|+1:25"]
  story = story_in(rising_laps, as_laps)
  expect story.stages[1].packs[1] == [1, 2]
  expect story.race.riders[0].marks[2].time() == read_time("1:01:30")
}

test "laps needn't rise" {
  expect table_in(rising_laps.replace("21:30", "19:00"), as_laps)[1..]
    == ["2|Ann|+0:00|+0:00|+1:05", "3|Bea|+0:40|+0:55|+2:00", "1|Cy|+0:00|+0:55|+0:00"]
}

test "a start of zeros changes no sum, but an empty cell there is a missed lap" {
  text = """
    Rider,Start,Lap 1,Lap 2,Lap 3
    Ann,0:00,20:00,20:30,21:00
    Bea,0:00:00,20:40,20:45,21:00
    Cy,0:00,20:00,21:25,21:30
    Dee,DNS
    Eve,,20:00
    """
  riders = race_in(text, as_laps).riders
  for number, plain in race_in(rising_laps, as_laps).riders {
    expect riders[number].marks == [Mark.timed(0)] + plain.marks
  }

  expect riders[4].marks == [:blank, :blank, :blank, :blank]
}

const missed_laps = """
  Rider,Status,Total,Lap 1,Lap 2,Lap 3,Lap 4
  Ann,,1:19:00,19:00,0:00,20:00,20:00
  Bea,,+1:00,20:00,20:00,20:00,20:00
  Dee,,s.t.,0:00,20:00,20:00,20:00
  Cy,DNF,,20:00,,20:00,
  """

test "after a missed lap a rider is missing, and only out after their last written one" {
  choices = choices_for(missed_laps, [("Total", :ignored)], :lap_times)
  expect table_in(missed_laps, choices) == [
    "Lap 1|Lap 2*|Lap 3*|Lap 4*",
    "missing|Ann|+0:00|missing|missing|missing",
    "1|Bea|+1:00|+0:00|+0:00|+0:00",
    "missing|Dee|missing|missing|missing|missing",
    "DNF|Cy|+1:00|missing|missing|out",
  ]

  expect notes_in(missed_laps, choices) == [
    "Not used as checkpoints: Status, Total.",
    "After a missed lap the sum is unknown, so the later laps of Ann, Dee and Cy went unused.",
  ]
}

test "a finish time, which may be a gap, places riders who missed a lap" {
  choices = choices_for(missed_laps, [("Total", :finish), ("Lap 4", :ignored)], :lap_times)
  expect table_in(missed_laps, choices) == [
    "Lap 1|Lap 2*|Lap 3*|Finish",
    "1|Ann|+0:00|missing|missing|+0:00",
    "2|Bea|+1:00|+0:00|+0:00|+1:00",
    "2|Dee|missing|missing|missing|+1:00",
    "DNF|Cy|+1:00|missing|missing|out",
  ]
}

test "a finish time is a race time, and has to be later than the sum before it" {
  text = "Rider,Total,A,B\nAnn,50:00,20:00,20:00\nBea,51:00,,20:00"
  choices = choices_for(text, [("Total", :finish)], :lap_times)
  expect table_in(text, choices)[1..] == ["1|Ann|+0:00|+0:00|+0:00", "2|Bea|missing|missing|+1:00"]
  expect problems_in(text.replace("50:00", "40:00"), choices)
    == ["2: Ann at Total: 40:00 isn’t later than 40:00, the time before it."]
}

test "a lap after a DNF is refused, even one that would go unused" {
  expect problems_in(rising_laps.replace("Bea,20:40,20:45", "Bea,,DNF"), as_laps)
    == ["3: Bea at Lap 3: there’s a time here, but the rider was already marked out."]
}

test "a sum is exact, up to the longest time that can be written" {
  expect race_in("Rider,A,B\nAnn,500:00:00.1,499:59:59.899", as_laps).riders[0].marks[1]
    == :timed(3_599_999_999)
  expect problems_in("Rider,A,B\nAnn,500:00:00.1,499:59:59.9", as_laps)
    == ["2: Ann at B: the laps come to 1,000 hours or more."]
}

test "a lap that nobody has a time for only counts as missed once it's chosen" {
  text = "Rider,A,B,C\nAnn,20:00,0:00,20:00"
  expect race_in(text, as_laps).riders[0].marks == [:timed(1_200_000), :timed(2_400_000)]
  expect notes_in(text, as_laps) == ["Not used as checkpoints: B."]
  expect table_in(text, choices_for(text, [("B", :checkpoint)], :lap_times))[1]
    == "missing|Ann|+0:00|missing|missing"
}

const stopped_note = "For Cy, Di and Ed, the Finish time is within 5 seconds of the sum of their "
  + "laps. It only says when they stopped, so it counts as missed."

fn without_last_lap() -> Choices {
  choices_for(short_rides, [("Total", :finish), ("Lap 3", :ignored)], :lap_times)
}

test "a total that only says when a rider stopped earns no place, and isn't refused" {
  (from, to) = each(("50:00", "50:00"), ("50:00", "50:01"), ("52:05", "51:55"))
  (text, choices) = (short_rides.replace(from, to), without_last_lap())
  expect table_in(text, choices) == [
    "Lap 1|Lap 2|Finish",
    "1|Ann|+0:00|+0:00|+0:00",
    "2|Bea|+0:00|+0:00|+0:30",
    "missing|Cy|+5:00|+10:00|missing",
    "missing|Di|+6:00|+12:00|missing",
    "DNF|Ed|+1:00|out|out",
  ]

  expect tally_in(text, choices) == "2 finished, 1 DNF, 2 missing"
  expect notes_in(text, choices) == ["Not used as checkpoints: Pos, Lap 3.", stopped_note]
}

test "a total that's further below the laps' sum is still refused" {
  expect problems_in(short_rides.replace("52:05", "51:54"), without_last_lap())
    == ["5: Di at Total: 51:54 isn’t later than 52:00, the time before it."]
}

test "if the last lap ends at the finish, the riders with every lap keep their totals" {
  choices = choices_for(short_rides, [("Total", :finish)], :lap_times)
  expect problems_in(short_rides, choices) == [
    "2: Ann at Total: 1:00:00 isn’t later than 1:00:00, the time before it.",
    "3: Bea at Total: 1:00:30 isn’t later than 1:00:30, the time before it.",
  ]

  text = short_rides.replace("1:00:00", "1:00:02").replace("1:00:30", "1:00:32")
  expect table_in(text, choices) == [
    "Lap 1|Lap 2|Lap 3|Finish",
    "1|Ann|+0:00|+0:00|+0:00|+0:00",
    "2|Bea|+0:00|+0:00|+0:30|+0:30",
    "missing|Cy|+5:00|+10:00|missing|missing",
    "missing|Di|+6:00|+12:00|missing|missing",
    "DNF|Ed|+1:00|out|out|out",
  ]

  expect notes_in(text, choices) == ["Not used as checkpoints: Pos.", stopped_note]
}

// The Places of riders whose lines have a Total and two laps, from the top of the sheet down.
fn places_with_totals(lines: Str) -> Text {
  text = "Rider,Total,A,B\n{lines}"
  table = table_in(text, choices_for(text, [("Total", :finish)], :lap_times))
  table[1..].map(row => "{row.cut('|').0}").join(" ")
}

test "a total that's more than 5 seconds after a short ride still gets a place" {
  expect places_with_totals("Ann,1:00:00,20:00,20:00\nCy,25:05,25:00,") == "1 missing"
  expect places_with_totals("Ann,1:00:00,20:00,20:00\nCy,25:05.001,25:00,") == "2 1"
}

test "gaps and s.t. are worked out before a total is found to be a stop" {
  expect places_with_totals(
    "Cy,50:00,25:00,25:00\nAnn,+10:00,20:00,20:00\nDi,+2:00,26:00,26:00\nBea,s.t.,20:00,20:01"
  ) == "missing 2 missing 1"
}

test "the lowest sum decides whether the last lap ends at the finish, and the topmost if tied" {
  (close, far) = ("Ann,40:01,20:00,20:00", "Bea,1:00:00,20:00,20:00")
  expect places_with_totals("{close}\n{far}") == "1 2"
  expect places_with_totals("{far}\n{close}") == "1 missing"
  expect places_with_totals("{far}\nAnn,40:01,20:00,19:59") == "2 1"
  expect places_with_totals("Cy,,19:00,19:00\nDi,1:01:00,,19:00\n{close}") == "missing 2 1"
}

test "a leader who abandons on an ignored last lap wins, until their total is emptied" {
  text = "Rider,Total,Lap 1,Lap 2,Lap 3\nAnn,1:00:00,20:00,20:00,20:00\nCy,38:01,19:00,19:00,"
  choices = choices_for(text, [("Total", :finish), ("Lap 3", :ignored)], :lap_times)
  expect table_in(text, choices)[1..] == ["2|Ann|+1:00|+2:00|+21:59", "1|Cy|+0:00|+0:00|+0:00"]

  emptied = text.replace("38:01", "")
  expect table_in(emptied, choices)[1..]
    == ["1|Ann|+1:00|+2:00|+0:00", "missing|Cy|+0:00|+0:00|missing"]
  expect headline(story_in(emptied, choices))
    .ends_with(" Cy led at Lap 2, but has no time at Finish.")
}

test "with race times, no finish time is taken for a stop" {
  text = "Rider,Total,A\nAnn,40:00,19:00\nBea,20:01,20:00\nCy,0:03,"
  expect table_in(text, choices_for(text, [("Total", :finish)]))[2..]
    == ["2|Bea|+1:00|+19:58", "1|Cy|missing|+0:00"]
}
