// Paints the way that one rider went.
import browser
import ./chart { Chart }
import ./colors { asphalt, chalk }
import ./paint_road { trace_thread }
import ./paint_words { paint_label }
import ./shapes { Pen, circle, fill, stroke }
import ./story { Story }
import ./tags { TaggedRider }

pub fn paint_rider(pen: Pen, story: Story, chart: Chart, followed: TaggedRider) {
  rider = followed.rider
  thread = chart.thread(rider)
  stops = chart.stops(rider)
  for leg in 0..story.legs.size {
    ribbon = chart.ribbon_of(leg, rider)
    pen.begin_path()
    trace_thread(pen, chart.frame, [
      stops[leg],
      thread[2 * leg],
      thread[2 * leg + 1],
      stops[leg + 1],
    ])
    stroke(pen, asphalt, 6.0)
    stroke(pen, chalk, 2.5, dash: if ribbon.is_timed() { 0.0 } else { 3.0 })
  }

  for at, stop in stops {
    circle(pen, stop.on(chart.frame), 4.5)
    fill(pen, if story.stages[at].behind(rider) is none { asphalt } else { chalk })
    stroke(pen, chalk, 1.5)
  }

  for tag in followed.tags {
    pen.begin_path()
    pen.round_rect(tag.plate.x, tag.plate.y, tag.plate.width, tag.plate.height, 4)
    fill(pen, chalk)
    paint_label(pen, tag.label)
  }
}
