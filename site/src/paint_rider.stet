// Paints the way that one rider went.
import browser
import ./chart { Chart }
import ./geometry { Point, Rect, mix }
import ./labels { label_at }
import ./paint_road { trace_thread }
import ./paint_words { paint_label }
import ./shapes { Pen, circle, fill, stroke }
import ./story { Story }
import ./tints { asphalt, chalk }
import ./words { standing }

pub fn paint_rider(pen: Pen, story: Story, chart: Chart, rider: Size) {
  thread = chart.thread(rider)
  stops = stops_of(chart, thread)
  for leg in 0..story.legs.size {
    ribbon = chart.ribbon_of(leg, rider)
    pen.begin_path()
    trace_thread(pen, chart.frame, [
      stops[leg],
      thread[2 * leg],
      thread[2 * leg + 1],
      stops[leg + 1],
    ])
    stroke(pen, asphalt, 6.0)
    stroke(pen, chalk, 2.5, dash: if ribbon.is_timed() { 0.0 } else { 3.0 })
  }

  for at, (along, across) in stops {
    stop = chart.frame.point(along, across)
    circle(pen, stop, 4.5)
    fill(pen, if story.stages[at].behind(rider) is none { asphalt } else { chalk })
    stroke(pen, chalk, 1.5)
    paint_tag(pen, standing(story.stages[at], rider), Point { ..stop, y: stop.y - 18.0 })
  }
}

// A rider may leave a pack in another lane than they came in by, so their stop is between the two.
fn stops_of(chart: Chart, thread: [(F64, F64)]) -> List<(F64, F64)> {
  List.filled_by(chart.stations.size, at => {
    (arriving, leaving) = (thread[max(2 * at - 1, 0)], thread[min(2 * at, thread.size - 1)])
    (chart.stations[at], mix(arriving.1, leaving.1, 0.5))
  })
}

fn paint_tag(pen: Pen, text: Str, center: Point) {
  label = label_at(text, :inset, center)
  plate = Rect.around(center, label.rect.width + 6.0, 18.0)
  pen.begin_path()
  pen.round_rect(plate.x, plate.y, plate.width, plate.height, 4)
  fill(pen, chalk)
  paint_label(pen, label)
}
