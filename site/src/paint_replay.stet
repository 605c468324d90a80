// Paints a race that's only partly ridden, with cyclists at the head of each ribbon.
import browser
import ./chart { Ribbon }
import ./geometry { mix }
import ./paint_cyclist { paint_cyclist }
import ./paint_road { paint_road }
import ./paint_scene { paint_scene }
import ./paint_words { paint_labels }
import ./scene { Scene }
import ./shapes { Pen }
import ./story { Story }
import ./tags { TaggedRider }

const cyclist_height = 22.0
const cyclist_spacing = 17.0

pub fn paint_replay(pen: Pen, story: Story, scene: Scene, followed: TaggedRider?, progress: F64) {
  frame = scene.chart.frame
  head = mix(frame.road().start, frame.road().finish, progress)
  paint_road(pen, scene.chart)
  paint_labels(pen, scene.labels.filter(label => label.style is :strong | :flag))

  corner = frame.point(head, max(frame.width, frame.height))
  pen.save()
  pen.begin_path()
  pen.rect(0, 0, corner.x, corner.y)
  pen.clip()
  paint_scene(pen, story, scene, followed)
  pen.restore()

  leg = max(scene.chart.stations.partition_point(along => along <= head) - 1, 0)
  for ribbon in scene.chart.ribbons {
    if ribbon.leg == leg and ribbon.is_timed() { paint_echelon(pen, scene, ribbon, head) }
  }
}

// As many cyclists as fit across a ribbon ride on a slant, as they would in a crosswind.
fn paint_echelon(pen: Pen, scene: Scene, ribbon: Ribbon, head: F64) {
  span = ribbon.span_at(head)
  count = (span.width / cyclist_spacing).to_int_clamped(1, ribbon.riders.size)
  nearer = if head < mix(ribbon.start, ribbon.finish, 0.5) { ribbon.from } else { ribbon.to }
  for index in 0..count {
    along = head + 16.0 + 7.0 * F64(count - 1 - index)
    center = scene.chart.frame.point(along, span.across((F64(index) + 0.5) / F64(count)))
    paint_cyclist(pen, center, cyclist_height, scene.tints[nearer])
  }
}
