import ./chart { lay_out }
import ./geometry { Frame }
import ./helpers/races { race_of }
import ./story { tell }

test "the larger part of a split keeps its color, and the larger part of a merge gives its own" {
  race = race_of([
    "A 0 100 200", "B 0 100 200", "C 0 130 200", "D 0 130 200", "E 0 130 200", "F 0 160 -",
  ])
  (blue, yellow) = (pack_tints[0], pack_tints[1])
  tints = tint_gates(lay_out(tell(race, 5000), Frame { width: 1000.0, height: 600.0 }))
  expect tints == [blue, yellow, blue, chalk, blue, missing_tint]
}
