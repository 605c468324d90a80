// What the person is looking at. A fan that's pinned stays open, so its riders can be reached.
import ./spots { Spot }

var hovered: Spot? = none
pub var pinned: Spot? = none

pub live fanned: Spot? = if @pinned is none { @hovered } else { @pinned }

pub fn hover(spot: Spot?) { @hovered = spot }

pub fn pin(spot: Spot?) {
  @pinned = spot
  @hovered = none
}

pub fn close_fan() { pin(none) }
