// Small races that need no sheet, written by hand or generated, and a model of their flags.
import ../race { Checkpoint, Mark, Race, Rider, second }
import ../story { Story, tell }

// Builds a race from lines such as "Ann 0 60 - DNF", whose times are in seconds.
pub fn race_of(lines: [Str]) -> Race {
  riders = lines.map(line => {
    words = line.words().list()
    Rider { name: words[0], marks: words[1..].map(mark_of) }
  })

  Race { checkpoints: lettered(riders[0].marks.size), riders }
}

fn mark_of(word: Str) -> Mark {
  match word {
    "-" => :blank
    "DNF" => :out
    else => :timed((word.to_int() else panic("a mark is a number of seconds")) * second)
  }
}

fn lettered(count: Size) -> List<Checkpoint> {
  List.filled_by(count, at => Checkpoint { name: "{Char(u8(65 + at))}" })
}

// There are few choices, so that generated riders often meet.
pub type Roll = Int where 0 <= it <= 11
pub type Rolls = (Roll, Roll, Roll, Roll)

// A race of four checkpoints, with up to five packs at each if the gap is 5 seconds.
pub fn rolled_race(rolls: [Rolls]) -> Race {
  var riders = List<Rider>()
  for number, (a, b, c, d) in rolls {
    marks: List<Mark> = [rolled(a, 0), rolled(b, 1), rolled(c, 2), rolled(d, 3)]
    riders.push(Rider { name: "Rider {number}", marks })
  }

  Race { checkpoints: lettered(4), riders }
}

fn rolled(roll: Roll, at: Int) -> Mark {
  match roll {
    10 => :blank
    11 => :out
    else => :timed((600 * at + 8 * (roll / 2) + 2 * (roll % 2)) * second)
  }
}

// Riders go unseen so often here that whole packs do. `close` is in a pack with `front`.
pub type Sighting = front | close | back | unseen | stopped
pub type Sightings = (Sighting, Sighting, Sighting, Sighting)

pub fn patchy_story(riders: [Sightings]) -> Story {
  rolls: List<Roll> = [0, 1, 8, 10, 11]
  race = rolled_race(
    riders.map(((a, b, c, d)) => (rolls[Int(a)], rolls[Int(b)], rolls[Int(c)], rolls[Int(d)]))
  )

  tell(race, 5 * second)
}

// A slow model. If a checkpoint should be flagged, it returns the one where its leaders led.
pub fn model_flag(story: Story, at: Int) -> Int? {
  for before in reverse 0..at {
    if model_flag(story, before) is not none { continue }
    leaders = story.stages[before].packs.first() else return none
    marks = leaders.map(rider => story.race.riders[rider].mark_at(at))
    return if marks.all(mark => mark.time() is none) and marks.has(:blank) { before } else { none }
  }

  none
}
