// Adds a rider's laps up into race times.
import ./race { Mark, Millis, second }

pub const stop_seconds = 5

spec fn duration(lap: Mark) -> Int {
  if lap is :timed(time) { time } else { 0 }
}

// A rider's mark at a checkpoint, where the first `laps` of their written marks are laps, and any
// others are race times. It's none if the sum is too long to be a time.
pub fn race_mark(written: [Mark], laps: Size, at: Size) -> Mark? {
  require at < written.size
  spec is_lap = at < laps and written[at] is :timed(_)
  spec is_known = every before in 0..at { written[before] is :timed(_) }
  spec sum = written[..at + 1].sum(duration)
  claim if not is_lap { result == written[at] }
  claim if is_lap and is_known {
    if sum < 3_600_000_000 { result is some(:timed(time)) and time == sum } else { result is none }
  }

  // No time is guessed after a missed lap, and a missed lap puts nobody out.
  claim if is_lap and not is_known { result == some(Mark.blank) }
  claim (result == some(Mark.out)) == (written[at] == :out)

  if at >= laps or written[at] is not :timed(_) { return written[at] }
  if written[..at].any(lap => lap is not :timed(_)) { return :blank }
  var total: Millis = 0
  for lap in written[..at + 1] {
    if lap is :timed(time) { total = try Millis.of(total + time) }
  }

  :timed(total)
}

// If no time was missed, writing a rider's race times as laps changes none of them.
pub proof fn laps_read_back(times: [Millis], laps: [Mark], at: Size) {
  require at < laps.size == times.size
  require every index, lap in laps {
    lap is :timed(length) and length == times[index] - (times.get(index - 1) else 0)
  }

  claim laps[..at + 1].sum(duration) == times[at]
  claim race_mark(laps, laps.size, at) == Mark.timed(times[at])

  if at > 0 { laps_read_back(times, laps, at - 1) }
}

// Timers give lapped riders and abandons a total too. For each rider's written marks, this finds
// whether the finish time that follows their laps only says when they stopped.
pub fn find_stops(lines: [List<Mark>], laps: Size) -> List<Bool> {
  claim result.size == lines.size
  claim every line, written in lines {
    result[line]
      == (ends_with_laps(written, laps)
        and not (is_whole(written) and last_lap_ends_at_finish(lines, laps)))
  }

  keeps_whole = last_lap_ends_at_finish(lines, laps)
  lines.map(written => ends_with_laps(written, laps) and not (keeps_whole and is_whole(written)))
}

// This goes by the fastest rider with every lap and a finish time, or the topmost if they tie.
fn last_lap_ends_at_finish(lines: [List<Mark>], laps: Size) -> Bool {
  claim result == any line, fastest in lines {
    is_whole(fastest) and ends_with_laps(fastest, laps) and every other, written in lines {
      not is_whole(written) or (lap_sum(fastest, laps), line) <= (lap_sum(written, laps), other)
    }
  }

  fastest =
    lines.min_by(written => (not is_whole(written), lap_sum(written, laps))) else return false
  is_whole(fastest) and ends_with_laps(fastest, laps)
}

// Whether a rider has every lap, and a finish time if there's a column for one.
pub fn is_whole(written: [Mark]) -> Bool { written.all(mark => mark is :timed(_)) }

// Whether there are laps and then a finish time, which is all but the same as their sum.
pub fn ends_with_laps(written: [Mark], laps: Size) -> Bool {
  claim result
    == (0 < laps < written.size
      and written[laps] is :timed(finish)
      and -5000 <= finish - written[..laps].sum(duration) <= 5000)

  some(:timed(finish)) = written.get(laps) else return false
  laps > 0 and (finish - lap_sum(written, laps)).abs() <= stop_seconds * second
}

// The laps after a missed one count too.
fn lap_sum(written: [Mark], laps: Size) -> Int {
  claim result == written[..min(laps, written.size)].sum(duration)

  var sum = 0
  for lap in written.first_items(laps) {
    if lap is :timed(time) { sum += time }
  }

  sum
}
