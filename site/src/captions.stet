// Finds room on the picture for a caption beside each rider who crossed alone.
import math { tau }
import ./chart { Chart }
import ./crossings { Crossing }
import ./geometry { Point, Rect, mix }
import ./labels { is_clear }
import ./lettering { Label, label_at, text_width }
import ./story { Story }
import ./words { deed }

// More would hide the race. The list below the picture has them all.
const most_captions = 8

const caption_height = 38.0
const widest_text = 130.0

// `anchor` is the point on the rider's thread that the caption is tied to.
pub data Caption { rider: Size, anchor: Point, rect: Rect, lines: List<Label> }

// Riders who bridged come before all the others, and then those nearer the front.
pub fn place_captions(
  story: Story,
  chart: Chart,
  crossings: [Crossing],
  labels: [Label],
) -> List<Caption> {
  marks = verge_marks(chart)
  ranked = crossings.sorted_by(it => (it.way != :bridged, it.hosts.to.rank()))
  var captions = List<Caption>()
  for crossing in ranked.first_items(most_captions) {
    (name, what) = (story.race.riders[crossing.rider].name, deed(crossing.way))
    width = min(max(text_width(name, :caption), text_width(what, :quiet)), widest_text) + 12.0
    options = anchors(chart, crossing).flat_map(anchor => around(anchor, width)).filter(option => {
      is_on_road(chart, option.rect)
        and is_clear(labels, option.rect)
        and not marks.any(mark => mark.overlaps(option.rect))
        and not captions.any(other => other.rect.overlaps(option.rect))
    })

    best = options.min_by(option => cost(chart, option)) else continue
    middle = best.rect.center()
    lines: List<Label> = [
      label_at(name, :caption, Point { ..middle, y: middle.y - 7.0 }, widest_text),
      label_at(what, :quiet, Point { ..middle, y: middle.y + 8.0 }, widest_text),
    ]
    captions.push(Caption { rider: crossing.rider, anchor: best.anchor, rect: best.rect, lines })
  }

  captions
}

// Where the riders who are missing or out are marked.
fn verge_marks(chart: Chart) -> List<Rect> {
  chart.gates.filter(gate => gate.situation is not :pack(_)).map(gate => chart.rect_of(gate))
}

data Option { anchor: Point, rect: Rect, distance: F64 }

// Points on the rider's thread. One where another ribbon passes could be taken for somebody else's,
// so those are left out if there are others.
fn anchors(chart: Chart, crossing: Crossing) -> List<Point> {
  var clear = List<Point>(), shared = List<Point>()
  for leg in crossing.left..crossing.joined {
    ribbon = chart.ribbon_of(leg, crossing.rider)
    for share in [0.5, 0.3, 0.7] {
      along = mix(ribbon.start, ribbon.finish, share)
      across = ribbon.span_at(along).middle()
      passing =
        chart.ribbons.count(it => it.leg == leg and it.span_at(along).distance(across) < 8.0)
      edit points = if passing > 1 { shared } else { clear }
      points.push(chart.frame.point(along, across))
    }
  }

  if clear.is_empty() { shared } else { clear }
}

fn around(anchor: Point, width: F64) -> List<Option> {
  var options = List<Option>()
  for distance in [8.0, 20.0, 36.0, 56.0, 84.0] {
    for turn in 0..16 {
      angle = tau * F64(turn) / 16.0
      center = Point {
        x: anchor.x + angle.cos() * (distance + width / 2.0),
        y: anchor.y + angle.sin() * (distance + caption_height / 2.0),
      }

      rect = Rect.around(center, width, caption_height)
      if not rect.has(anchor) { options.push(Option { anchor, rect, distance }) }
    }
  }

  options
}

fn is_on_road(chart: Chart, rect: Rect) -> Bool {
  rect.x >= 4.0
    and rect.y >= 4.0
    and rect.x + rect.width <= chart.frame.width - 4.0
    and rect.y + rect.height <= chart.frame.height - 4.0
}

// A caption should be near its rider, and hide as few ribbons as it can. A narrow ribbon costs
// more to hide than a wide one, which can still be seen on either side.
fn cost(chart: Chart, option: Option) -> F64 {
  box = chart.frame.locate_rect(option.rect)
  var total = option.distance
  for ribbon in chart.ribbons_level_with(box) {
    (start, finish) = (max(box.start, ribbon.start), min(box.finish, ribbon.finish))
    for share in [0.0, 0.25, 0.5, 0.75, 1.0] {
      span = ribbon.span_at(mix(start, finish, share))
      hidden = min(box.far, span.edge + span.width) - max(box.near, span.edge)
      if hidden > 0.0 { total += 4.0 + 30.0 * hidden / span.width }
    }
  }

  total
}
