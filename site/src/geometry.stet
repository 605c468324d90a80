// Points and boxes on the canvas, in CSS pixels.

pub data Point { x: F64, y: F64 }
pub data Rect { x: F64, y: F64, width: F64, height: F64 }

pub fn Rect.has(self, point: Point) -> Bool {
  @x <= point.x < @x + @width and @y <= point.y < @y + @height
}

pub fn Rect.around(center: Point, width: F64, height: F64) -> Rect {
  Rect { x: center.x - width / 2.0, y: center.y - height / 2.0, width, height }
}

pub fn Rect.center(self) -> Point { Point { x: @x + @width / 2.0, y: @y + @height / 2.0 } }

pub fn Rect.nearest(self, point: Point) -> Point {
  Point { x: point.x.clamp(@x, @x + @width), y: point.y.clamp(@y, @y + @height) }
}

// The middle of the left or the right side, whichever is nearer.
pub fn Rect.nearest_side(self, point: Point) -> Point {
  Point { x: if point.x < @center().x { @x } else { @x + @width }, y: @center().y }
}

pub fn Rect.shifted(self, right: F64, down: F64) -> Rect {
  Rect { ..self, x: @x + right, y: @y + down }
}

pub fn Rect.moved_into(self, room: Rect) -> Rect {
  x = max(min(@x, room.x + room.width - @width), room.x)
  y = max(min(@y, room.y + room.height - @height), room.y)
  Rect { ..self, x, y }
}

pub fn Rect.overlaps(self, other: Rect) -> Bool {
  @x < other.x + other.width
    and other.x < @x + @width
    and @y < other.y + other.height
    and other.y < @y + @height
}

pub fn mix(from: F64, to: F64, share: F64) -> F64 { from + (to - from) * share }

// Goes from 0 to 1, and is level at both ends. Every curve in the picture has this shape.
pub fn ease(share: F64) -> F64 {
  t = share.clamp(0.0, 1.0)
  t * t * (3.0 - 2.0 * t)
}

// The canvas. The picture is laid out `along` the road and `across` it, so that the road can run
// from left to right on a wide screen, and from top to bottom on a narrow one.
pub data Frame { width: F64, height: F64 }

pub fn Frame.is_upright(self) -> Bool { @width < 640.0 }

pub data RoadPoint { along: F64, across: F64 }

// A length of the road, such as the part of a long course that's scrolled into view.
pub data Stretch { start: F64, finish: F64 }

// A box that runs from `start` to `finish` along the road, and from `near` to `far` across it.
pub data RoadRect { start: F64, finish: F64, near: F64, far: F64 }

pub fn Frame.point(self, along: F64, across: F64) -> Point {
  if @is_upright() { Point { x: across, y: along } } else { Point { x: along, y: across } }
}

pub fn RoadPoint.on(self, frame: Frame) -> Point { frame.point(@along, @across) }

pub fn Frame.locate(self, point: Point) -> RoadPoint {
  if @is_upright() {
    RoadPoint { along: point.y, across: point.x }
  } else {
    RoadPoint { along: point.x, across: point.y }
  }
}

pub fn Frame.locate_rect(self, rect: Rect) -> RoadRect {
  first = @locate(Point { x: rect.x, y: rect.y })
  last = @locate(Point { x: rect.x + rect.width, y: rect.y + rect.height })
  RoadRect { start: first.along, finish: last.along, near: first.across, far: last.across }
}

// The part of the canvas that the packs are drawn in. The verge is beyond its far side.
pub fn Frame.road(self) -> RoadRect {
  if @is_upright() {
    RoadRect { start: 56.0, finish: @height - 44.0, near: 84.0, far: @width - 62.0 }
  } else {
    RoadRect { start: 96.0, finish: @width - 64.0, near: 96.0, far: @height - 84.0 }
  }
}
