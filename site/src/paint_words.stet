// Paints the labels and the captions.
import browser
import ./captions { Caption }
import ./labels { Label }
import ./shapes { Pen, circle, fill, font, line_to, move_to, stroke }
import ./tints { asphalt, chalk }

pub fn paint_labels(pen: Pen, labels: [Label]) {
  for label in labels { paint_label(pen, label) }
}

pub fn paint_label(pen: Pen, label: Label) {
  center = label.rect.center()
  pen.font = font(label.style.size, weight: label.style.weight)
  pen.text_align = :center
  pen.text_baseline = :middle

  // A dark edge keeps light text readable where a ribbon passes behind it.
  if label.style != :inset {
    pen.set_line_dash([0.0])
    pen.line_join = :round
    pen.line_width = 3
    pen.stroke_style = asphalt
    pen.stroke_text(label.text, center.x, center.y + 0.5, label.rect.width)
  }

  pen.fill_style = label.color
  pen.fill_text(label.text, center.x, center.y + 0.5, label.rect.width)
}

pub fn paint_captions(pen: Pen, captions: [Caption]) {
  for caption in captions {
    pen.begin_path()
    move_to(pen, caption.anchor)
    line_to(pen, caption.rect.nearest(caption.anchor))
    stroke(pen, "{chalk}99", 1.0)
    circle(pen, caption.anchor, 3.5)
    fill(pen, chalk)
    stroke(pen, asphalt, 1.5)
  }

  for caption in captions {
    pen.begin_path()
    pen.round_rect(caption.rect.x, caption.rect.y, caption.rect.width, caption.rect.height, 6)
    fill(pen, "{asphalt}ee")
    stroke(pen, "{chalk}66", 1.0)
    paint_labels(pen, caption.lines)
  }
}
