// What the person is looking at. A fan that's pinned stays open, so its riders can be reached.
import ./spots { Spot }

var hovered: Spot? = none
pub var pinned: Spot? = none
pub var followed: Size? = none

pub live fanned: Spot? = if @pinned is none { @hovered } else { @pinned }

pub fn hover(spot: Spot?) { @hovered = spot }

pub fn pin(spot: Spot?) {
  @pinned = spot
  @hovered = none
}

pub fn close_fan() { pin(none) }

pub fn follow(rider: Size) {
  @followed = rider
  close_fan()
}

pub fn stop_following() { @followed = none }

// Undoes one thing at a time, as Escape does.
pub fn step_back() {
  if @fanned is none { stop_following() } else { close_fan() }
}

pub fn clear() {
  close_fan()
  stop_following()
}
