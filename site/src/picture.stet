// The canvas, and what the pointer and the keys do on it.
import browser
import extra/gestures
import ./fan { Fan, spread }
import ./focus
import ./geometry { Frame, Point, Stretch }
import ./paint_fan { paint_fan }
import ./paint_replay { paint_replay }
import ./paint_road { paint_spot, paint_threads, paint_veil }
import ./paint_scene { paint_scene }
import ./replay
import ./scene { compose }
import ./shapes { Pen }
import ./spots { Spot, bundle_at, spot_at, step }
import ./state
import ./tags { tag_rider }

const opening_ms = 260.0
const view_margin = 40.0

var canvas: HTMLCanvasElement? = none
var frame = Frame { width: 1200.0, height: 600.0 }
var pixel_ratio = 1.0

// The part of a long course that's scrolled into view. It's none if the whole canvas fits.
var in_view: Stretch? = none

var pointer: Point? = none
var presses = gestures.Pointers.new()

// These go from 0 to 1, as a fan opens and as the race behind it is dimmed.
var opening = 0.0
var dimming = 0.0

live shown = compose(state.story, state.crossings, @frame, state.spacing)

live open_fan: Fan? = focus.fanned.map(
  spot => spread(@frame, bundle_at(state.story, @shown.chart, spot), in_view: @in_view)
)

// A followed rider's times keep clear of the view's edges. Scrolling only paints if it moves them.
live tagged =
  focus.followed.map(rider => tag_rider(state.story, @shown.chart, rider, in_view: @in_view))

live pointed = @pointer.map(point => rider_at(point)) else none

// The rider whose seat or caption is at a point.
fn rider_at(point: Point) -> Size? {
  if focus.pinned is not none { return (try @open_fan).rider_at(point) }
  if focus.followed is none { @shown.captioned_at(point) } else { none }
}

task animate_fan {
  restart on focus.fanned

  target = if focus.fanned is none { 0.0 } else { 1.0 }
  if Window.matches_media("(prefers-reduced-motion: reduce)") {
    (@opening, @dimming) = (1.0, target)
    return
  }

  @opening = 0.0
  var last_frame = await Window.next_frame()
  while @opening < 1.0 {
    now = await Window.next_frame()
    change = (now - last_frame) / opening_ms
    last_frame = now
    @opening = min(@opening + change, 1.0)
    @dimming += (target - @dimming).clamp(-change, change)
  }
}

task keep_painted {
  restart on @canvas,
    @pixel_ratio,
    @shown,
    @open_fan,
    @pointed,
    @opening,
    @dimming,
    @tagged,
    replay.progress

  element = @canvas else return
  pen = element.get_context("2d") else return
  width = (@frame.width * @pixel_ratio).round()
  height = (@frame.height * @pixel_ratio).round()
  if F64(element.width) != width { element.width = width }
  if F64(element.height) != height { element.height = height }
  pen.set_transform(width / @frame.width, 0, 0, height / @frame.height, 0, 0)
  paint(pen)
}

fn paint(pen: Pen) {
  if replay.progress is some(progress) {
    paint_replay(pen, state.story, @shown, @tagged, progress)
    return
  }

  paint_scene(pen, state.story, @shown, @tagged)
  paint_veil(pen, @frame, 0.8 * @dimming)
  if @open_fan is some(open) and focus.fanned is some(spot) {
    tint = @shown.tints[open.bundle.gate]
    paint_threads(pen, @shown.chart, open.bundle.riders, tint, @opening)
    paint_spot(pen, @shown.chart, @shown.tints, spot)
    paint_fan(pen, state.story, @frame, open, tint, @opening, @pointed)
  }
}

fn measure(element: HTMLCanvasElement) {
  if element.client_width == 0 { return }
  @frame = Frame { width: F64(element.client_width), height: F64(element.client_height) }
  @pixel_ratio = window.device_pixel_ratio
  course = element.parent_element else return
  (left, width) = (course.scroll_left, F64(course.client_width))
  @in_view = if width < @frame.width { Stretch { start: left, finish: left + width } } else { none }
}

// The arrow keys don't scroll the course by themselves, since they're taken for steps.
fn bring_into_view(spot: Spot) {
  Stretch { start, finish } = @in_view else return
  along = bundle_at(state.story, @shown.chart, spot).along
  if start + view_margin <= along <= finish - view_margin { return }
  Window.scroll("course", (along - (finish - start) / 2.0).to_int_clamped(0, Int.max_value()), 0)
}

// A finger has no hover, and its moves are for scrolling.
fn move_pointer(event: PointerEvent) {
  _ = @presses.move(event)
  if event.touch or replay.progress is not none { return }
  point = Point { x: event.x, y: event.y }
  @pointer = point
  focus.hover(if rider_at(point) is none { spot_at(@shown.chart, point) } else { none })
}

fn leave() {
  @pointer = none
  focus.hover(none)
}

fn tap(point: Point) {
  if replay.progress is not none {
    replay.finish()
  } else if rider_at(point) is some(rider) {
    focus.follow(rider)
  } else if focus.pinned is none {
    focus.pin(spot_at(@shown.chart, point))
  } else {
    focus.close_fan()
  }
}

fn press_key(event: KeyEvent) {
  (right, down) = match event.key {
    "ArrowRight" => (1, 0)
    "ArrowLeft" => (-1, 0)
    "ArrowDown" => (0, 1)
    "ArrowUp" => (0, -1)
    else => return
  }

  if event.alt or event.meta or event.ctrl { return }
  event.prevent_default()
  replay.finish()
  (along, across) = if @frame.is_upright() { (down, right) } else { (right, down) }
  spot = step(@shown.chart, focus.fanned, along, across, stops_between: event.shift)
  focus.pin(spot)
  bring_into_view(spot)
}

pub view Picture() {
  <div
    id="course"
    class="course"
    style.--legs={state.story.legs.size}
    on.scroll={if @canvas is some(canvas) { measure(canvas) }}
  >
    <canvas
      role="application"
      tabindex="0"
      aria-label="The race as ribbons of riders. The arrow keys go from pack to pack, and with Shift they stop on the ribbons."
      class.pointing={@pointed is not none or (focus.pinned is none and @open_fan is not none)}
      on.mount={
        @canvas = element
        observer = ResizeObserver(_ => measure(element))
        observer.observe(element)
        if element.parent_element is some(course) { observer.observe(course) }
      }
      on.pointerdown={@presses.press(event)}
      on.pointermove={move_pointer(event)}
      on.pointerleave={leave()}
      on.pointerup={if @presses.lift(event) { tap(Point { x: event.x, y: event.y }) }}
      on.pointercancel={@presses.cancel(event)}
      on.keydown={press_key(event)}
    ></canvas>
  </div>
  <p id="fan" class="sr-only" role="status">
    if @open_fan is some(open) {
      riders = open.bundle.riders.map(rider => state.race.riders[rider].name)
      "{open.bundle.title}. {riders.join(", ")}."
    }
  </p>
}
