// Finds room for a followed rider's times, along their line.
import ./chart { Chart }
import ./geometry { Point, Rect, Stretch }
import ./lettering { Label, label_at, text_width }
import ./story { Story }
import ./words { standing }

// A rider's standing at checkpoint `at`, on a plate that hides whatever is behind it.
pub data Tag { at: Size, label: Label, plate: Rect }

// A followed rider, with their times laid out for the painters.
pub data TaggedRider { rider: Size, tags: List<Tag> }

// `in_view` is the part of a long course that's scrolled into view.
pub fn tag_rider(story: Story, chart: Chart, rider: Size, in_view: Stretch? = none) -> TaggedRider {
  TaggedRider { rider, tags: place_tags(story, chart, rider, in_view) }
}

// Tags that would overlap are left out. This works back from the finish, so the last is kept.
fn place_tags(story: Story, chart: Chart, rider: Size, in_view: Stretch?) -> List<Tag> {
  claim every j in 0..result.size {
    every i in 0..j { not result[i].plate.overlaps(result[j].plate) }
  }

  claim chart.stations.is_empty() or any tag in result { tag.at == chart.stations.size - 1 }

  var tags = List<Tag>()
  for at, stop in reverse chart.stops(rider) {
    invariant at == chart.stations.size or tags.first()?.at == chart.stations.size - 1

    tag = tag_at(story, at, rider, stop.on(chart.frame), in_view)
    if not tags.any(later => later.plate.overlaps(tag.plate)) { tags.push(tag) }
  }

  tags
}

fn tag_at(story: Story, at: Size, rider: Size, stop: Point, in_view: Stretch?) -> Tag {
  text = standing(story.stages[at], rider)
  width = text_width(text, :inset) + 6.0
  var center = Point { ..stop, y: stop.y - 18.0 }
  if in_view is some(seen) {
    for edge in [seen.start, seen.finish] { center.x = clear_of(edge, center.x, width) }
  }

  Tag { at, label: label_at(text, :inset, center), plate: Rect.around(center, width, 18.0) }
}

// Slides a plate's center over to its own side of an edge, so that the edge doesn't cut it.
fn clear_of(edge: F64, x: F64, width: F64) -> F64 {
  if x < edge { min(x, edge - width / 2.0) } else { max(x, edge + width / 2.0) }
}
