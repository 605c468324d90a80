// Saves the picture as a poster, which is the same size whatever the screen.
import browser
import widgets/toasts
import ./focus
import ./geometry { Frame }
import ./paint_scene { paint_scene }
import ./poster_words { key, subtitle }
import ./scene { compose }
import ./shapes { Pen, font }
import ./state
import ./tints { asphalt, chalk, dust }

const width = 1600.0
const height = 900.0
const sharpness = 2.0
const margin = 56.0
const heading_height = 112.0
const footing_height = 52.0

pub action save_poster() {
  skip if running

  canvas = document.create_element("canvas")
  canvas.width = width * sharpness
  canvas.height = height * sharpness
  if canvas.get_context("2d") is some(pen) { paint_poster(pen) }
  name = "{state.title}.png"
  picture = await canvas.blob("image/png") else {
    toasts.show("This browser couldn’t make the picture.", kind: :error)
    return
  }

  Files.download(File([picture], name, type: "image/png"))
}

fn paint_poster(pen: Pen) {
  pen.scale(sharpness, sharpness)
  pen.fill_style = asphalt
  pen.fill_rect(0, 0, width, height)
  write(pen, state.title, 66.0, font(34.0, weight: 700), chalk)
  write(pen, subtitle(state.story, focus.followed), 98.0, font(16.0), dust)
  write(pen, key(state.gap_seconds, state.spacing), height - 24.0, font(13.0), dust)

  frame = Frame { width, height: height - heading_height - footing_height }
  pen.translate(0, heading_height)
  scene = compose(state.story, state.crossings, frame, state.spacing)
  paint_scene(pen, state.story, scene, focus.followed)
}

fn write(pen: Pen, text: Str, baseline: F64, typeface: Str, color: Str) {
  pen.font = typeface
  pen.fill_style = color
  pen.fill_text(text, margin, baseline, width - 2.0 * margin)
}
