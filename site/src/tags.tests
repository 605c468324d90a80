import ./chart { lay_out }
import ./geometry { Frame }
import ./helpers/races { race_of }
import ./story { tell }

// How far behind Bea is. The last is as long as a time behind can be written.
table Lag | seconds: Int {
  level   | 0
  near    | 72
  far     | 4000
  worst   | 3_000_000
}

type Canvas = poster | laptop | narrowest | phone

test "each time that's shown is whole, and one is only left out for another that it would cover" (
  lags: List<Lag?>,
  canvas: Canvas,
  scrolled: u8?,
) {
  // Each lag lasts several laps, so that the course is long enough to be crowded.
  laps = ([some(Lag.near)] + lags.first_items(12)).flat_map(lag => [lag, lag, lag, lag])
  ann = List.filled_by(laps.size, lap => "{90 * lap}").join(" ")
  bea = List.filled_by(laps.size, lap => laps[lap].map(lag => "{90 * lap + lag.seconds}") else "-")
  story = tell(race_of(["Ann {ann}", "Bea {bea.join(" ")}"]), 10_000)
  (width, height) = [(1600.0, 736.0), (1310.0, 538.0), (640.0, 500.0), (300.0, 560.0)][Int(canvas)]
  chart = lay_out(story, Frame { width, height })

  // An upright road never scrolls sideways.
  in_view = if canvas == :phone {
    none
  } else {
    scrolled.map(left => Stretch { start: F64(left), finish: F64(left) + width - 255.0 })
  }

  tags = place_tags(story, chart, 1, in_view)
  for tag in tags {
    expect tag.label.text == standing(story.stages[tag.at], 1)
    expect tags.all(other => other.at == tag.at or not other.plate.overlaps(tag.plate))
    (left, right) = (in_view?.start else 0.0, in_view?.finish else width)
    (start, end) = (tag.plate.x + 0.001, tag.plate.x + tag.plate.width - 0.001)
    is_seen = left <= chart.frame.point(chart.stations[tag.at], left).x < right
    expect if is_seen { left <= start and end <= right } else { end <= left or right <= start }
    expect 0.0 <= tag.plate.y <= height - tag.plate.height
  }

  for at, stop in chart.stops(1) {
    wanted = tag_at(story, at, 1, stop.on(chart.frame), in_view)
    expect tags.any(tag => tag.at >= at and tag.plate.overlaps(wanted.plate))
  }
}
