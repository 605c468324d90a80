// Paints the road and the ribbons on it.
import browser
import ./chart { Chart, Gate, Ribbon }
import ./colors { asphalt }
import ./geometry { Frame, Point, RoadPoint, Stretch }
import ./shapes { Pen, circle, fill, line_to, move_to, stroke, swerve }
import ./spots { Spot }

const thinnest_ribbon = 1.6

pub fn paint_road(pen: Pen, chart: Chart) {
  frame = chart.frame
  road = frame.road()
  pen.fill_style = asphalt
  pen.fill_rect(0, 0, frame.width, frame.height)

  pen.begin_path()
  for along in chart.stations {
    move_to(pen, frame.point(along, road.near - 8.0))
    line_to(pen, frame.point(along, road.far + 8.0))
  }

  stroke(pen, "#2b323e", 1.0)

  pen.begin_path()
  for contour in chart.contours {
    move_to(pen, frame.point(chart.stations[0] - 24.0, contour.across[0]))
    line_to(pen, frame.point(chart.stations[0], contour.across[0]))
    for at in 1..chart.stations.size {
      from = RoadPoint { along: chart.stations[at - 1], across: contour.across[at - 1] }
      swerve(pen, frame, from, RoadPoint { along: chart.stations[at], across: contour.across[at] })
    }
  }

  stroke(pen, "#2a313d", 1.0)
}

// The widest ribbons go underneath, so that a rider crossing one alone can still be seen.
pub fn paint_ribbons(pen: Pen, chart: Chart, tints: [Text]) {
  // No ribbon or gate is left unpainted.
  claim every ribbon in chart.ribbons {
    any paint_ribbon(_, _, _, painted) returned _ { identical(painted, ribbon) }
  }

  claim every gate in chart.gates {
    any paint_gate(_, _, painted, _) returned _ { identical(painted, gate) }
  }

  for ribbon in chart.ribbons.sorted_by(it => -it.riders.size) {
    paint_ribbon(pen, chart, tints, ribbon)
  }

  for index, gate in chart.gates { paint_gate(pen, chart, gate, tints[index]) }
}

fn paint_ribbon(pen: Pen, chart: Chart, tints: [Text], ribbon: Ribbon) {
  if not ribbon.is_timed() {
    on_verge = if ribbon.arriving.width == 0.0 { ribbon.to } else { ribbon.from }
    paint_untimed(pen, chart, ribbon, tints[on_verge])
    return
  }

  (start, finish) = (chart.frame.point(ribbon.start, 0.0), chart.frame.point(ribbon.finish, 0.0))
  gradient = pen.create_linear_gradient(start.x, start.y, finish.x, finish.y)
  gradient.add_color_stop(0.1, tints[ribbon.from])
  gradient.add_color_stop(0.9, tints[ribbon.to])
  pen.fill_style = gradient
  pen.stroke_style = gradient
  outline(pen, chart, ribbon)
  pen.fill()

  // A narrow ribbon would thin to nothing where it's steep.
  pen.begin_path()
  strand(pen, chart, ribbon, 0.5)
  pen.set_line_dash([0.0])
  pen.line_width = ribbon.leaving.width.clamp(thinnest_ribbon, 3.0)
  pen.stroke()
  if chart.lane >= 1.8 { paint_grain(pen, chart, ribbon) }
}

// Faint lines between the lanes show that a ribbon is made of riders.
fn paint_grain(pen: Pen, chart: Chart, ribbon: Ribbon) {
  pen.begin_path()
  for lane in 1..ribbon.riders.size {
    strand(pen, chart, ribbon, F64(lane) / F64(ribbon.riders.size))
  }

  stroke(pen, "#14181f30", 0.6)
}

// Riders with no time are a dotted line to the verge, since nobody knows where they were.
fn paint_untimed(pen: Pen, chart: Chart, ribbon: Ribbon, tint: Str) {
  outline(pen, chart, ribbon)
  fill(pen, "{tint}22")
  pen.begin_path()
  strand(pen, chart, ribbon, 0.5)
  stroke(pen, "{tint}88", 1.0, dash: 2.5)
}

fn outline(pen: Pen, chart: Chart, ribbon: Ribbon) {
  pen.begin_path()
  strand(pen, chart, ribbon, 0.0)
  far_finish = ribbon.finish_point(1.0)
  line_to(pen, far_finish.on(chart.frame))
  swerve(pen, chart.frame, far_finish, ribbon.start_point(1.0))
  pen.close_path()
}

// Adds a line down the length of a ribbon, a given share of the way across it.
fn strand(pen: Pen, chart: Chart, ribbon: Ribbon, share: F64) {
  start = ribbon.start_point(share)
  move_to(pen, start.on(chart.frame))
  swerve(pen, chart.frame, start, ribbon.finish_point(share))
}

fn paint_gate(pen: Pen, chart: Chart, gate: Gate, tint: Str) {
  center = chart.frame.point(gate.along, gate.span.middle())
  match gate.situation {
    :missing => paint_ring(pen, center, tint)
    :out => paint_cross(pen, center, tint)
    :pack(_) => {
      // It overlaps its ribbons a little, or a seam would show between them.
      Stretch { start, finish } = chart.ends_of(gate)
      pen.begin_path()
      move_to(pen, chart.frame.point(start - 0.5, gate.span.middle()))
      line_to(pen, chart.frame.point(finish + 0.5, gate.span.middle()))
      stroke(pen, tint, max(gate.span.width, thinnest_ribbon))
    }
  }
}

pub fn paint_ring(pen: Pen, center: Point, tint: Str) {
  circle(pen, center, 4.5)
  fill(pen, asphalt)
  stroke(pen, tint, 1.5)
}

pub fn paint_cross(pen: Pen, center: Point, tint: Str) {
  pen.begin_path()
  for slope in [-4.0, 4.0] {
    pen.move_to(center.x - 4.0, center.y - slope)
    pen.line_to(center.x + 4.0, center.y + slope)
  }

  stroke(pen, tint, 2.0)
}

// Dims all that has been painted so far.
pub fn paint_veil(pen: Pen, frame: Frame, strength: F64) {
  pen.global_alpha = strength
  pen.fill_style = asphalt
  pen.fill_rect(0, 0, frame.width, frame.height)
  pen.global_alpha = 1
}

// Paints one part of the picture again, so that it stands out from a veil.
pub fn paint_spot(pen: Pen, chart: Chart, tints: [Text], spot: Spot) {
  match spot {
    :ribbon(leg, rider) => paint_ribbon(pen, chart, tints, chart.ribbon_of(leg, rider))
    :gate(at, rider) => {
      index = chart.gate_of(at, rider)
      paint_gate(pen, chart, chart.gates[index], tints[index])
    }
  }
}

// Shows where some riders came from, and where they went.
pub fn paint_threads(pen: Pen, chart: Chart, riders: [Size], tint: Str, strength: F64) {
  pen.global_alpha = strength * (4.0 / F64(riders.size)).clamp(0.2, 0.7)
  pen.begin_path()
  for _, thread in chart.threads(riders) { trace_thread(pen, chart.frame, thread) }
  stroke(pen, tint, (chart.lane * 0.6).clamp(0.5, 2.5))
  pen.global_alpha = 1
}

pub fn trace_thread(pen: Pen, frame: Frame, thread: [RoadPoint]) {
  move_to(pen, thread[0].on(frame))
  for index in 1..thread.size { swerve(pen, frame, thread[index - 1], thread[index]) }
}
