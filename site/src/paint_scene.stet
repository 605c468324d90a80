// Paints a whole scene, for the page or for a poster.
import ./paint_rider { paint_rider }
import ./paint_road { paint_ribbons, paint_road, paint_veil }
import ./paint_words { paint_captions, paint_labels }
import ./scene { Scene }
import ./shapes { Pen }
import ./story { Story }
import ./tags { TaggedRider }

pub fn paint_scene(pen: Pen, story: Story, scene: Scene, followed: TaggedRider?) {
  claim any paint_ribbons(_, chart, _) returned _ { identical(chart, scene.chart) }

  paint_road(pen, scene.chart)
  paint_ribbons(pen, scene.chart, scene.tints)
  if followed is some(rider) {
    paint_veil(pen, scene.chart.frame, 0.5)
    paint_labels(pen, scene.labels.filter(label => label.style is :strong | :quiet | :flag))
    paint_rider(pen, story, scene.chart, rider)
  } else {
    paint_labels(pen, scene.labels)
    paint_captions(pen, scene.captions)
  }
}
