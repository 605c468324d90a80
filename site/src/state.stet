// The race that the page shows, and all that follows from it.
import json { Json }
import storage
import ./chart { Spacing }
import ./choices { Choices }
import ./crossings { find_crossings }
import ./focus
import ./race { Race, second }
import ./results { results }
import ./sheet { read_sheet }
import ./story { tell }

pub const longest_gap = 90
pub type GapSeconds = Int where 0 <= it <= longest_gap

// The times are kept just as they were pasted, so that they can be edited again.
pub data Entry { title: Text = "", times: Text = "", choices: Choices = Choices {} }
Entry is Json

const sample_times: Str = embed "sample.csv"
pub const sample = Entry { title: "Ronde van de Zeedijk", times: sample_times }

// Riders are known by their position in the sheet, so another race starts with nothing chosen.
live saved = storage.slot("race", Entry {}, on.outside_change: focus.clear())
live saved_gap = storage.slot<GapSeconds>("gap", 10)

pub var spacing = Spacing.even

pub live entry = @saved.value
pub live gap_seconds = @saved_gap.value

live reading = read_sheet(@entry.times, @entry.choices)
pub live is_sample = @reading is :faulty(_) or @entry == sample

// Only a sheet that reads is saved, but it may have been saved under an older version's rules.
pub live is_unreadable = @reading is :faulty(_) and not @entry.times.is_blank()

pub live notes: List<Text> = if @reading is :readable(_, notes) { notes } else { [] }
pub live race = if @reading is :readable(race, _) { race } else { sample_race() }

pub live title: Text = if @is_sample {
  sample.title
} else if @entry.title.is_blank() {
  "Your race"
} else {
  @entry.title.trim()
}

pub live story = tell(@race, @gap_seconds * second)
pub live crossings = find_crossings(@story)
pub live lines = results(@story)

fn sample_race() -> Race {
  :readable(found, _) = read_sheet(sample.times) else panic("the sample can be read")
  found
}

pub fn set_gap(seconds: GapSeconds) { @saved_gap.set(seconds) }

pub fn magnify(is_on: Bool) {
  @spacing = if is_on { :magnified } else { :even }
}

pub fn show(entry: Entry) {
  focus.clear()
  @saved.set(entry)
}
