// The whole picture of a race, laid out for one size of canvas.
import ./captions { Caption, place_captions }
import ./chart { Chart, Spacing, lay_out }
import ./crossings { Crossing }
import ./geometry { Frame, Point }
import ./labels { place_labels }
import ./lettering { Label }
import ./story { Story }
import ./tints { tint_gates }

pub data Scene { chart: Chart, tints: List<Text>, labels: List<Label>, captions: List<Caption> }

pub fn compose(story: Story, crossings: [Crossing], frame: Frame, spacing: Spacing) -> Scene {
  claim identical(result.chart, lay_out(story, frame, spacing: spacing))

  chart = lay_out(story, frame, spacing: spacing)
  tints = tint_gates(chart)
  labels = place_labels(story, chart, tints)
  captions = place_captions(story, chart, crossings, labels)
  Scene { chart, tints, labels, captions }
}

pub fn Scene.captioned_at(self, point: Point) -> Size? {
  @captions.first_where(caption => caption.rect.has(point))?.rider
}
