// Small races for tests, written by hand or generated.
import ./choices { Choices }
import ./race { Checkpoint, Mark, Race, Rider, second }
import ./sheet { read_sheet }
import ./story { Story, tell }

// The story of a pasted sheet, with a gap of 10 seconds.
pub fn story_in(text: Str, choices: Choices = Choices {}) -> Story {
  :readable(race, _) = read_sheet(text, choices: choices) else panic("the sheet can be read")
  tell(race, 10 * second)
}

// A sheet of 120 riders, of whom three are dropped.
pub fn big_field() -> Text {
  lines = List.filled_by(120, number => {
    "R{number},0:00,{if number < 117 { "20:00,40:00" } else { "21:30,42:00" }}"
  })

  "Rider,Start,Mill,Finish\n{lines.join("\n")}"
}

// Builds a race from lines such as "Ann 0 60 - DNF", whose times are in seconds.
pub fn race_of(lines: [Str]) -> Race {
  riders = lines.map(line => {
    words = line.words().list()
    Rider { name: words[0], marks: words[1..].map(mark_of) }
  })

  Race { checkpoints: lettered(riders[0].marks.size), riders }
}

fn mark_of(word: Str) -> Mark {
  match word {
    "-" => :blank
    "DNF" => :out
    else => :timed((word.to_int() else panic("a mark is a number of seconds")) * second)
  }
}

fn lettered(count: Size) -> List<Checkpoint> {
  List.filled_by(count, at => Checkpoint { name: "{Char(u8(65 + at))}" })
}

// There are few choices, so that generated riders often meet.
pub type Roll = Int where 0 <= it <= 11
pub type Rolls = (Roll, Roll, Roll, Roll)

// A race of four checkpoints, with up to five packs at each if the gap is 5 seconds.
pub fn rolled_race(rolls: [Rolls]) -> Race {
  var riders = List<Rider>()
  for number, (a, b, c, d) in rolls {
    marks: List<Mark> = [rolled(a, 0), rolled(b, 1), rolled(c, 2), rolled(d, 3)]
    riders.push(Rider { name: "Rider {number}", marks })
  }

  Race { checkpoints: lettered(4), riders }
}

fn rolled(roll: Roll, at: Int) -> Mark {
  match roll {
    10 => :blank
    11 => :out
    else => :timed((600 * at + 8 * (roll / 2) + 2 * (roll % 2)) * second)
  }
}

// Riders go unseen so often here that whole packs do. `close` is in a pack with `front`.
pub type Sighting = front | close | back | unseen | stopped
pub type Sightings = (Sighting, Sighting, Sighting, Sighting)

pub fn patchy_story(riders: [Sightings]) -> Story {
  rolls: List<Roll> = [0, 1, 8, 10, 11]
  race = rolled_race(
    riders.map(((a, b, c, d)) => (rolls[Int(a)], rolls[Int(b)], rolls[Int(c)], rolls[Int(d)]))
  )

  tell(race, 5 * second)
}

// A slow model. If a checkpoint should be flagged, it returns the one where its leaders led.
pub fn model_flag(story: Story, at: Int) -> Int? {
  for before in reverse 0..at {
    if model_flag(story, before) is not none { continue }
    leaders = story.stages[before].packs.first() else return none
    marks = leaders.map(rider => story.race.riders[rider].mark_at(at))
    return if marks.all(mark => mark.time() is none) and marks.has(:blank) { before } else { none }
  }

  none
}
