import ./race { second }

fn at(seconds: Int) -> Mark { :timed(seconds * second) }

test "a gap of exactly the limit holds, and a millisecond more breaks" {
  expect find_situations([at(0), at(5)], 5 * second) == [:pack(0), :pack(0)]
  expect find_situations([at(0), :timed(5001)], 5 * second) == [:pack(0), :pack(1)]
}

test "a pack can be far longer than the limit, as long as it's unbroken" {
  marks = [at(12), at(0), at(30), at(8), at(4)]
  expect find_situations(marks, 5 * second) == [:pack(0), :pack(0), :pack(1), :pack(0), :pack(0)]
}

test "riders on the same time stay together, even when no gap is allowed" {
  expect find_situations([at(9), at(7), at(9)], 0) == [:pack(1), :pack(0), :pack(1)]
}

test "a rider with no time is missing, and doesn't hold a pack together" {
  marks = [at(0), :blank, at(8), :out]
  expect find_situations(marks, 5 * second) == [:pack(0), :missing, :pack(1), :out]
}

expect find_situations([], second).is_empty()

type Tick = Int where 0 <= it <= 40

test "packs match a count made at the roadside" (times: List<Tick>, gap: Tick) {
  situations = find_situations(times.map(time => Mark.timed(time)), gap)
  var pack = 0, previous = times.min() else return
  for rider in times.sorted_indexes((a, b) => a < b) {
    if times[rider] - previous > gap { pack += 1 }
    previous = times[rider]
    expect situations[rider] == :pack(pack)
  }
}
