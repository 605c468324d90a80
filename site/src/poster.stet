// Saves the picture as a poster, which is the same size whatever the screen.
import browser
import widgets/toasts
import ./colors { asphalt, chalk, dust, missing_tint, out_tint }
import ./focus
import ./geometry { Frame, Point }
import ./paint_road { paint_cross, paint_ring }
import ./paint_scene { paint_scene }
import ./poster_words { Sign, key, subtitle }
import ./scene { compose }
import ./shapes { Pen, font, stroke }
import ./state
import ./tags { tag_rider }
import ./tally { tally }

const width = 1600.0
const height = 900.0
const sharpness = 2.0
const margin = 56.0
const heading_height = 112.0
const footing_height = 52.0

pub action save_poster() {
  skip if running

  canvas = document.create_element("canvas")
  canvas.width = width * sharpness
  canvas.height = height * sharpness
  if canvas.get_context("2d") is some(pen) { paint_poster(pen) }
  name = "{state.title}.png"
  picture = await canvas.blob("image/png") else {
    toasts.show("This browser couldn’t make the picture.", kind: :error)
    return
  }

  Files.download(File([picture], name, type: "image/png"))
}

fn paint_poster(pen: Pen) {
  pen.scale(sharpness, sharpness)
  pen.fill_style = asphalt
  pen.fill_rect(0, 0, width, height)
  write(pen, state.title, 54.0, font(34.0, weight: 700), chalk)
  write(pen, subtitle(state.story, focus.followed), 81.0, font(16.0), dust)
  write(pen, tally(state.lines), 103.0, font(16.0, weight: 600), chalk)
  write(pen, key(state.gap_seconds, state.spacing), height - 36.0, font(13.0), dust)
  paint_signs(pen, height - 16.0)

  frame = Frame { width, height: height - heading_height - footing_height }
  pen.translate(0, heading_height)
  scene = compose(state.story, state.crossings, frame, state.spacing)
  tagged = focus.followed.map(rider => tag_rider(state.story, scene.chart, rider))
  paint_scene(pen, state.story, scene, tagged)
}

fn write(pen: Pen, text: Str, baseline: F64, typeface: Str, color: Str) {
  pen.font = typeface
  pen.fill_style = color
  pen.fill_text(text, margin, baseline, width - 2.0 * margin)
}

fn paint_signs(pen: Pen, baseline: F64) {
  pen.font = font(13.0)
  var left = margin
  for sign in Sign.all {
    size = if sign == :dashes { 28.0 } else { 11.0 }
    center = Point { x: left + size / 2.0, y: baseline - 4.5 }
    match sign {
      :ring => paint_ring(pen, center, missing_tint)
      :cross => paint_cross(pen, center, out_tint)
      :dashes => {
        pen.begin_path()
        pen.move_to(left, center.y)
        pen.line_to(left + size, center.y)
        stroke(pen, missing_tint, 1.0, dash: 2.5)
      }
    }

    left += size + 7.0
    pen.fill_style = dust
    pen.fill_text(sign.meaning, left, baseline)
    left += pen.measure_text(sign.meaning).width + 28.0
  }
}
