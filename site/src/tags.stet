// Finds room for a followed rider's times, along their line.
import ./chart { Chart }
import ./geometry { Point, Rect }
import ./labels { Label, label_at }
import ./story { Story }
import ./words { standing }

// A rider's standing at checkpoint `at`, on a plate that hides whatever is behind it.
pub data Tag { at: Size, label: Label, plate: Rect }

// Those that would overlap are left out. This works back from the finish, so the last is always
// kept.
pub fn place_tags(story: Story, chart: Chart, rider: Size) -> List<Tag> {
  claim every j in 0..result.size {
    every i in 0..j { not result[i].plate.overlaps(result[j].plate) }
  }

  claim chart.stations.is_empty() or any tag in result { tag.at == chart.stations.size - 1 }

  var tags = List<Tag>()
  for at, (along, across) in reverse chart.stops(rider) {
    tag = tag_at(story, at, rider, chart.frame.point(along, across))
    if not tags.any(later => later.plate.overlaps(tag.plate)) { tags.push(tag) }
  }

  tags
}

fn tag_at(story: Story, at: Size, rider: Size, stop: Point) -> Tag {
  center = Point { ..stop, y: stop.y - 18.0 }
  label = label_at(standing(story.stages[at], rider), :inset, center)
  Tag { at, label, plate: Rect.around(center, label.rect.width + 6.0, 18.0) }
}
