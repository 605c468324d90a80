// Paints a cyclist who's riding to the right.
import browser
import ./colors { chalk, dust }
import ./geometry { Point }
import ./shapes { Pen, circle, fill, stroke }

// The figure is drawn in a box of this height, round the origin, and then scaled.
const figure_height = 20.0

pub fn paint_cyclist(pen: Pen, center: Point, height: F64, jersey: Str) {
  pen.save()
  pen.translate(center.x, center.y)
  pen.scale(height / figure_height, height / figure_height)
  pen.line_cap = :round
  pen.line_join = :round

  for x in [-6.5, 6.5] {
    circle(pen, Point { x, y: 4.8 }, 4.2)
    stroke(pen, dust, 1.1)
  }

  // These are the bicycle's frame, and then the leg, the back and the arm.
  line(pen, [(-6.5, 4.8), (-1.0, 4.8), (4.6, -0.6), (6.5, 4.8)], dust, 1.0)
  line(pen, [(-3.8, -3.0), (0.8, 0.2), (-1.0, 4.8)], chalk, 1.7)
  line(pen, [(-3.8, -3.4), (-1.0, -5.6), (2.4, -5.6)], jersey, 3.4)
  line(pen, [(2.4, -5.6), (3.2, -2.2), (6.0, -1.6)], jersey, 1.4)
  circle(pen, Point { x: 5.6, y: -7.2 }, 2.0)
  fill(pen, chalk)
  pen.restore()
}

fn line(pen: Pen, points: [(F64, F64)], color: Str, width: F64) {
  pen.begin_path()
  for (x, y) in points { pen.line_to(x, y) }
  stroke(pen, color, width)
}
