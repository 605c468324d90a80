// The few shapes that the picture is made of.
import browser
import math { tau }
import ./geometry { Frame, Point, RoadPoint, mix }

pub type Pen = CanvasRenderingContext2D

pub fn font(size: F64, weight: Int = 400) -> Text { "{weight} {size}px system-ui, sans-serif" }

pub fn move_to(pen: Pen, point: Point) { pen.move_to(point.x, point.y) }
pub fn line_to(pen: Pen, point: Point) { pen.line_to(point.x, point.y) }

// Continues the path from one point to another. With its handles at the thirds, this is the same
// curve as `geometry.ease`, by which the pointer finds a ribbon.
pub fn swerve(pen: Pen, frame: Frame, from: RoadPoint, to: RoadPoint) {
  first = frame.point(mix(from.along, to.along, 1.0 / 3.0), from.across)
  second = frame.point(mix(from.along, to.along, 2.0 / 3.0), to.across)
  end = to.on(frame)
  pen.bezier_curve_to(first.x, first.y, second.x, second.y, end.x, end.y)
}

pub fn stroke(pen: Pen, color: Str, width: F64, dash: F64 = 0.0) {
  pen.stroke_style = color
  pen.line_width = width
  pen.set_line_dash([dash, dash * 1.5])
  pen.stroke()
}

pub fn fill(pen: Pen, color: Str) {
  pen.fill_style = color
  pen.fill()
}

pub fn circle(pen: Pen, center: Point, radius: F64) {
  pen.begin_path()
  pen.arc(center.x, center.y, radius, 0, tau)
}
