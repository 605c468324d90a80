import ./helpers/races { race_of }
import ./race { second }
import ./story { tell }

fn flags_of(lines: [Str], gap_seconds: Int = 5) -> List<Flag?> {
  tell(race_of(lines), gap_seconds * second).flags
}

test "the leaders stay the same through a flagged checkpoint, until they're timed or out" {
  flag = Flag { led_at: 0, missing: [0] }
  expect flags_of(["Ann 0 - - 300", "Bea 60 160 260 360"]) == [none, flag, flag, none]
  expect flags_of(["Ann 0 - DNF -", "Bea 60 160 260 -", "Cy 90 190 290 390"])
    == [none, flag, none, Flag { led_at: 2, missing: [1] }]
}

test "the gap decides who the leaders are" {
  expect flags_of(["Ann 0 -", "Bea 6 100"]) == [none, Flag { led_at: 0, missing: [0] }]
  expect flags_of(["Ann 0 -", "Bea 6 100"], gap_seconds: 6) == [none, none]
}

test "the first checkpoint is never flagged, nor one after a checkpoint with no packs" {
  expect flags_of(["Ann - - 200", "Bea - 160 260"]) == [none, none, none]
}
