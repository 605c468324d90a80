// Paints the labels and the captions.
import browser
import ./labels { Label }
import ./shapes { Pen, font }
import ./tints { asphalt }

pub fn paint_labels(pen: Pen, labels: [Label]) {
  for label in labels { paint_label(pen, label) }
}

pub fn paint_label(pen: Pen, label: Label) {
  center = label.rect.center()
  pen.font = font(label.style.size, weight: label.style.weight)
  pen.text_align = :center
  pen.text_baseline = :middle

  // A dark edge keeps light text readable where a ribbon passes behind it.
  if label.style != :inset {
    pen.set_line_dash([0.0])
    pen.line_join = :round
    pen.line_width = 3
    pen.stroke_style = asphalt
    pen.stroke_text(label.text, center.x, center.y + 0.5, label.rect.width)
  }

  pen.fill_style = label.style.color
  pen.fill_text(label.text, center.x, center.y + 0.5, label.rect.width)
}
