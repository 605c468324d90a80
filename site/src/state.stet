// The race that the page shows, and all that follows from it.
import ./crossings { find_crossings }
import ./race { second }
import ./sheet { read_sheet }
import ./story { tell }

const sample_times: Str = embed "sample.csv"

pub var gap_seconds = 10

pub live race = if read_sheet(sample_times) is :readable(race, _) {
  race
} else {
  panic("the sample can be read")
}

pub live story = tell(@race, @gap_seconds * second)
pub live crossings = find_crossings(@story)

pub fn set_gap(seconds: Int) { @gap_seconds = seconds }
