// The styles of the words on the picture, and the room that they take.
import ./colors { amber, asphalt, chalk, dust }
import ./geometry { Point, Rect }

pub table Style | size: F64 | weight: Int | color: Str {
  strong        | 13.0      | 600         | chalk
  plain         | 12.0      | 400         | chalk
  quiet         | 11.0      | 400         | dust
  flag          | 11.0      | 400         | amber
  caption       | 12.0      | 600         | chalk
  inset         | 12.0      | 700         | asphalt
}

// `ground` is the color behind the letters.
pub data Label { text: Text, style: Style, color: Text, rect: Rect, ground: Text = asphalt }

// Layout can't ask the browser for a width, so this is a guess. The painter squeezes text to fit.
pub fn text_width(text: Str, style: Style) -> F64 {
  F64(text.char_count()) * style.size * if style == :inset { 0.7 } else { 0.6 }
}

// The room that a count takes on its ribbon. One of three digits is as long as a pack's straight
// run, so it needs a margin of its own.
pub fn count_width(count: Size) -> F64 {
  text_width("{count}", :inset) + if count >= 100 { 12.0 } else { 0.0 }
}

pub fn label_at(text: Str, style: Style, center: Point, widest: F64 = 200.0) -> Label {
  width = min(text_width(text, style), widest)
  rect = Rect.around(center, width, style.size + 2.0)
  Label { text: shortened(text, style, widest), style, color: style.color, rect }
}

// Text that was squeezed further than this couldn't be read.
const most_squeeze = 1.4

fn shortened(text: Str, style: Style, widest: F64) -> Text {
  room = (widest * most_squeeze / text_width("n", style)).to_int_clamped(2, 1000)
  if text.char_count() <= room { text } else { "{text.first_chars(room - 1)}…" }
}
