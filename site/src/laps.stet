// Adds a rider's laps up into race times.
import ./race { Mark, Millis }

spec fn duration(lap: Mark) -> Int {
  if lap is :timed(time) { time } else { 0 }
}

// A rider's mark at a checkpoint, where the first `laps` of their written marks are laps, and any
// others are race times. It's none if the sum is too long to be a time.
pub fn race_mark(written: [Mark], laps: Size, at: Size) -> Mark? {
  require at < written.size
  spec is_lap = at < laps and written[at] is :timed(_)
  spec is_known = every before in 0..at { written[before] is :timed(_) }
  spec sum = written[..at + 1].sum(duration)
  claim if not is_lap { result == written[at] }
  claim if is_lap and is_known {
    if sum < 3_600_000_000 { result is some(:timed(time)) and time == sum } else { result is none }
  }

  // No time is guessed after a missed lap, and a missed lap puts nobody out.
  claim if is_lap and not is_known { result == some(Mark.blank) }
  claim (result == some(Mark.out)) == (written[at] == :out)

  if at >= laps or written[at] is not :timed(_) { return written[at] }
  if written[..at].any(lap => lap is not :timed(_)) { return :blank }
  var total: Millis = 0
  for lap in written[..at + 1] {
    if lap is :timed(time) { total = try Millis.of(total + time) }
  }

  :timed(total)
}

// If no time was missed, writing a rider's race times as laps changes none of them.
pub proof fn laps_read_back(times: [Millis], laps: [Mark], at: Size) {
  require at < laps.size == times.size
  require every index, lap in laps {
    lap is :timed(length) and length == times[index] - (times.get(index - 1) else 0)
  }

  claim laps[..at + 1].sum(duration) == times[at]
  claim race_mark(laps, laps.size, at) == Mark.timed(times[at])

  if at > 0 { laps_read_back(times, laps, at - 1) }
}
