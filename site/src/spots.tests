import ./chart { lay_out }
import ./geometry { Frame }
import ./helpers/races { Rolls, race_of, rolled_race }
import ./story { tell }

// At the second checkpoint, Ann is from 96 to 105 across the road, and Cy and Bea from 489 to 507.
fn story_and_chart() -> (Story, Chart) {
  story = tell(race_of(["Ann 0 100", "Bea 1 162", "Cy 2 160", "Dee 3 -"]), 5000)
  (story, lay_out(story, Frame { width: 1000.0, height: 600.0 }))
}

fn found_at(x: F64, y: F64) -> Text {
  (story, chart) = story_and_chart()
  bundle = bundle_at(story, chart, spot_at(chart, Point { x, y }) else return "nothing")
  "{bundle.title}, {bundle.riders.map(rider => story.race.riders[rider].name).join(" ")}"
}

test "the pointer finds a pack at a checkpoint, or a ribbon between two" {
  expect found_at(96.0, 120.0) == "The peloton at A: 4 riders, Ann Bea Cy Dee"
  expect found_at(936.0, 500.0) == "The peloton at B: 2 riders, Cy Bea"
  expect found_at(516.0, 306.0) == "From A to B: 2 riders, Cy Bea"
  expect found_at(516.0, 100.0) == "From A to B: 1 rider, Ann"
  expect found_at(936.0, 550.0) == "Missing at B: 1 rider, Dee"
  expect found_at(516.0, 200.0) == "nothing"
}

test "steps go from pack to pack, and stop at the edges" {
  (_, chart) = story_and_chart()
  expect step(chart, none, 1, 0) == :gate(0, 0)
  expect step(chart, Spot.gate(0, 0), 0, 1) == :gate(0, 0)
  expect step(chart, Spot.gate(0, 1), 1, 0) == :gate(1, 1)
  expect step(chart, Spot.gate(1, 1), 1, 0) == :gate(1, 1)
  expect step(chart, Spot.gate(1, 1), 0, 1) == :gate(1, 3)
  expect step(chart, Spot.gate(1, 0), 0, -1) == :gate(1, 0)
}

test "a ribbon's riders are shown with their times at its end" {
  (story, chart) = story_and_chart()
  bundle = bundle_at(story, chart, :ribbon(0, 1))
  expect bundle.riders.map(rider => story.stages[bundle.at].behind(rider)) == [60_000, 62_000]
}

fn steps_from(chart: Chart, spot: Spot) -> List<Spot> {
  [(1, 0), (-1, 0), (0, 1), (0, -1)].map(((along, across)) => step(chart, spot, along, across))
    + [1, -1].map(along => step(chart, spot, along, 0, stops_between: true))
}

test "the keys reach every pack, mark and ribbon that the pointer can" (rolls: List<Rolls>) {
  if rolls.is_empty() { return }
  story = tell(rolled_race(rolls), 5000)
  chart = lay_out(story, Frame { width: 1000.0, height: 600.0 })
  var waiting: List<Spot> = [step(chart, none, 1, 0)], reached = Set<(Text, List<Size>)>()
  while waiting.pop() is some(spot) {
    bundle = bundle_at(story, chart, spot)
    if reached.has((bundle.title, bundle.riders)) { continue }
    reached.add((bundle.title, bundle.riders))
    waiting.extend(steps_from(chart, spot))
  }

  expect reached.size == chart.gates.size + chart.ribbons.size
}
