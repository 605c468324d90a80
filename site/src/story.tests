import ./helpers/races { Rolls, race_of, rolled_race }
import ./race { second }

const gap = 5 * second

test "a split sends each rider into a pack, or marks them" {
  race = race_of(["Ann 0 100", "Bea 0 131", "Cy 0 -", "Dee 0 130", "Eve 0 DNF"])
  expect tell(race, gap).legs[0] == [
    Stream { from: :pack(0), to: :pack(0), riders: [0] },
    Stream { from: :pack(0), to: :pack(1), riders: [1, 3] },
    Stream { from: :pack(0), to: :missing, riders: [2] },
    Stream { from: :pack(0), to: :out, riders: [4] },
  ]
}

test "a pack lists its riders as they passed, and is timed by the first" {
  stage = tell(race_of(["Ann 133", "Bea 100", "Cy 130", "Dee -"]), gap).stages[0]
  expect stage.packs == [[1], [2, 0]]
  expect stage.pack_behind(1) == 30 * second
  expect stage.behind(0) == 33 * second
  expect stage.behind(3) is none
}

test "the leader is the fastest rider, wherever they are in the sheet, and a tie keeps its order" {
  stage = tell(race_of(["Ann -", "Bea 104", "Cy 102", "Dee 104", "Eve 102"]), gap).stages[0]
  expect stage.packs == [[2, 4, 1, 3]]
  expect [1, 2, 3, 4].map(rider => stage.behind(rider) else -1) == [2 * second, 0, 2 * second, 0]
}

test "a checkpoint where nobody has a time has no packs, and nobody is behind" {
  stage = tell(race_of(["Ann -", "Bea DNF"]), gap).stages[0]
  expect stage.packs.is_empty() and stage.behind(0) is none and stage.behind(1) is none
}

test "a rider who is never seen again is missing to the end, and not out" {
  story = tell(race_of(["Ann 0 - - -", "Bea 0 - DNF -"]), gap)
  expect story.stages.map(stage => stage.situations[0]) == [:pack(0), :missing, :missing, :missing]
  expect story.stages.map(stage => stage.situations[1]) == [:pack(0), :missing, :out, :out]
}

test "as many riders leave each situation as are in it, and as many arrive" (rolls: List<Rolls>) {
  story = tell(rolled_race(rolls), gap)
  for at, leg in story.legs {
    expect leg.sum(stream => stream.riders.size) == rolls.size
    for stream in leg {
      leaving = leg.filter(other => other.from == stream.from).flat_map(other => other.riders)
      arriving = leg.filter(other => other.to == stream.to).flat_map(other => other.riders)
      expect leaving.sorted() == story.stages[at].riders_in(stream.from).sorted()
      expect arriving.sorted() == story.stages[at + 1].riders_in(stream.to).sorted()
    }
  }
}
