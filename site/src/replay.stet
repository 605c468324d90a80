// Rides the race again, from the first checkpoint to the last.
import ./focus
import ./state

const ms_per_leg = 1200.0
const longest_ms = 20_000.0

// How much of the road has been ridden, from 0 to 1. It's none unless a replay is running.
pub var progress: F64? = none

pub action play() {
  restart if running

  focus.close_fan()
  @progress = 0.0
  duration = min(ms_per_leg * F64(state.story.legs.size), longest_ms)
  var ridden = 0.0, last_frame = await Window.next_frame()
  while ridden < 1.0 {
    @progress = ridden
    now = await Window.next_frame()

    // A hidden tab gets no frames, and shouldn't come back to find the race over.
    ridden += min(now - last_frame, 250.0) / duration
    last_frame = now
  }

  @progress = none
}

pub fn finish() {
  play.stop()
  @progress = none
}
