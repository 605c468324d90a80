// Puts the riders in order, for the table.
import fields
import ./race { Millis, Rider }
import ./statuses { out_words }
import ./story { Story }

// `position` is by the time at the last checkpoint. Riders on the same time share one. Anybody else
// has a `word` for their Place instead, such as DNF, DSQ or "missing".
pub data Line { rider: Size, position: Int?, word: Text?, name: Text, team: Text }
  where (position is none) != (word is none)
    and (word is not some(it) or out_words.has(it) or it == "missing")

pub Line is fields.Fields

spec fn has_finished(rider: Rider) -> Bool { rider.marks.last() is some(:timed(_)) }

// Whether `other` finished sooner than `rider`, and has no status.
spec fn beats(other: Rider, rider: Rider) -> Bool {
  other.status_word is none
    and other.marks.last() is some(:timed(sooner))
    and rider.marks.last() is some(:timed(later))
    and sooner < later
}

// Finishers with a status follow those with a place. Riders with no time at the end come last, and
// those who were seen furthest along lead them.
pub fn results(story: Story) -> List<Line> {
  spec riders = story.race.riders
  claim result.size == riders.size
  claim every number in 0..riders.size {
    any line in result { line.rider == number }
  }

  claim every line in result {
    riders.get(line.rider) is some(rider)
      and (line.position is not none) == (has_finished(rider) and rider.status_word is none)
      and line.word == if line.position is none { word_for(rider) } else { none }
  }

  // Nobody is called a DNF, or anything like it, unless their own line has that word.
  claim every line in result {
    if line.word is some(word) and word != "missing" {
      riders[line.rider].status_word == word or riders[line.rider].checkpoint_word == word
    }
  }

  // Nobody loses a place to a rider with a status.
  claim every line in result {
    if line.position is some(position) {
      position == 1 + riders.count(other => beats(other, riders[line.rider]))
    }
  }

  times = story.race.riders.filter_map(placed_time).sorted()
  var lines = List<Line>()
  for number, rider in story.race.riders {
    invariant every line in lines {
      if line.position is some(position) {
        position == 1 + riders.count(other => beats(other, riders[line.rider]))
      }
    }

    proof sooner_times_beat(riders, rider)
    position = placed_time(rider).map(time => count_sooner(times, time) + 1)
    word: Text? = if position is none { word_for(rider) } else { none }
    lines.push(Line { rider: number, position, word, name: rider.name, team: rider.team })
  }

  lines.sorted_by(line => {
    marks = story.race.riders[line.rider].marks
    seen = marks.find_last_where(mark => mark is :timed(_)) else return (1, false, 0)
    is_unplaced_finisher = seen == marks.size - 1 and line.position is none
    (-seen, is_unplaced_finisher, Int(marks[seen].time() else panic("that mark is a time")))
  })
}

// The time that earns a rider their place, if they get one.
fn placed_time(rider: Rider) -> Millis? {
  if rider.status_word is none { (try rider.marks.last()).time() } else { none }
}

// A missed checkpoint alone never means retirement, even if it's the finish. So a rider is only a
// DNF if their line says so.
fn word_for(rider: Rider) -> Text {
  claim result == match (rider.status_word, rider.checkpoint_word) {
    (some(word), _) => word
    (none, some(word)) => word
    (none, none) => "missing"
  }

  rider.status_word else rider.checkpoint_word else "missing"
}

fn count_sooner(times: [Millis], time: Millis) -> Int {
  proved require every j in 0..times.size {
    every i in 0..j { times[i] <= times[j] }
  }

  claim result == times.count(it => it < time)

  times.partition_point(it => it < time)
}

// Counting the sooner times is counting the riders who beat this one.
proof fn sooner_times_beat(riders: [Rider], rider: Rider) {
  claim if placed_time(rider) is some(time) {
    riders.filter_map(placed_time).count(it => it < time)
      == riders.count(other => beats(other, rider))
  }

  if riders.size > 0 { sooner_times_beat(riders[..riders.size - 1], rider) }
}
