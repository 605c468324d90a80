// Paints the labels and the captions.
import browser
import ./captions { Caption }
import ./colors { asphalt, chalk }
import ./geometry { Rect }
import ./lettering { Label }
import ./shapes { Pen, circle, fill, font, line_to, move_to, stroke }

pub fn paint_labels(pen: Pen, labels: [Label]) {
  for label in labels { paint_ground(pen, label) }
  for label in labels { paint_label(pen, label) }
}

// Hides the ribbons and lines behind a label's letters, and no more of them than it has to.
fn paint_ground(pen: Pen, label: Label) {
  pen.font = font(label.style.size, weight: label.style.weight)
  margins = if label.style == :inset { 12.0 } else { 4.0 }
  width = min(pen.measure_text(label.text).width + margins, label.rect.width)
  plate = Rect.around(label.rect.center(), width, label.rect.height)
  pen.begin_path()
  pen.round_rect(plate.x, plate.y, plate.width, plate.height, 3)
  fill(pen, label.ground)
}

pub fn paint_label(pen: Pen, label: Label) {
  center = label.rect.center()
  pen.font = font(label.style.size, weight: label.style.weight)
  pen.text_align = :center
  pen.text_baseline = :middle
  pen.fill_style = label.color
  pen.fill_text(label.text, center.x, center.y + 0.5, label.rect.width)
}

pub fn paint_captions(pen: Pen, captions: [Caption]) {
  for caption in captions {
    pen.begin_path()
    move_to(pen, caption.anchor)
    line_to(pen, caption.rect.nearest(caption.anchor))
    stroke(pen, "{chalk}99", 1.0)
    circle(pen, caption.anchor, 3.5)
    fill(pen, chalk)
    stroke(pen, asphalt, 1.5)
  }

  for caption in captions {
    pen.begin_path()
    pen.round_rect(caption.rect.x, caption.rect.y, caption.rect.width, caption.rect.height, 6)
    fill(pen, asphalt)
    stroke(pen, "{chalk}66", 1.0)
    paint_labels(pen, caption.lines)
  }
}
