// The canvas, and what the pointer and the keys do on it.
import browser
import ./captions { place_captions }
import ./chart { lay_out }
import ./geometry { Frame }
import ./labels { place_labels }
import ./paint_words { paint_captions, paint_labels }
import ./paint_road { paint_ribbons, paint_road }
import ./state
import ./tints { tint_gates }

var frame = Frame { width: 1200.0, height: 600.0 }
var pixel_ratio = 1.0

pub live chart = lay_out(state.story, @frame)
live labels = place_labels(state.story, @chart)
live captions = place_captions(state.story, @chart, state.crossings, @labels)
pub live tints = tint_gates(@chart)

fn measure(canvas: HTMLCanvasElement) {
  @frame = Frame { width: F64(canvas.client_width), height: F64(canvas.client_height) }
  @pixel_ratio = window.device_pixel_ratio
}

fn repaint(canvas: HTMLCanvasElement) {
  pen = canvas.get_context("2d") else return
  canvas.width = (@frame.width * @pixel_ratio).round()
  canvas.height = (@frame.height * @pixel_ratio).round()
  pen.scale(@pixel_ratio, @pixel_ratio)
  paint_road(pen, @chart)
  paint_ribbons(pen, @chart, @tints)
  paint_labels(pen, @labels)
  paint_captions(pen, @captions)
}

pub view Picture() {
  var canvas: HTMLCanvasElement? = none

  task keep_painted {
    restart on @canvas, @chart, @labels, @pixel_ratio

    if @canvas is some(canvas) { repaint(canvas) }
  }

  <canvas
    role="img"
    aria-label="The race, as ribbons of riders"
    on.mount={
      @canvas = element
      ResizeObserver(_ => measure(element)).observe(element)
    }
  ></canvas>
}
