import ./helpers/races { Rolls, race_of, rolled_race }
import ./race { second }
import ./story { tell }

// Two riders lead and two follow, through four checkpoints. The given riders come before them.
fn story_with(lines: [Str]) -> Story {
  others: [Str] = ["A 0 100 200 300", "B 0 100 200 300", "C 60 160 260 360", "D 60 160 260 360"]
  tell(race_of(lines + others), 5 * second)
}

fn moves(lines: [Str]) -> List<Text> {
  story = story_with(lines)
  find_crossings(story).map(crossing => {
    way = match crossing.way {
      :bridged => "up"
      :dropped_back => "back"
      :crossed => "across"
    }

    "{story.race.riders[crossing.rider].name} {way} {crossing.left}-{crossing.joined}"
  })
}

test "a rider can cross between two checkpoints, or be timed alone on the way" {
  expect moves(["Ann 60 100 200 300"]) == ["Ann up 0-1"]
  expect moves(["Ann 60 140 220 300"]) == ["Ann up 0-3"]
  expect moves(["Ann 0 100 230 360"]) == ["Ann back 1-3"]
  expect moves(["Ann 60 100 260 360"]) == ["Ann up 0-1", "Ann back 1-2"]
}

test "a rider who's passed by a group and then chases onto it has only crossed" {
  expect moves(["Ann 0 190 260 360"]) == ["Ann across 0-2"]
}

test "the old group is counted where the rider joins the new one, whatever it did on the way" {
  others: [Str] = ["Bea 30 - 290 390", "Cy 30 130 290 390", "Dee 30 130 230 330"]
  expect moves(others + ["Ann 30 180 260 360"]) == ["Ann up 0-2"]
}

test "a rider who's caught when their old group has all stopped hasn't dropped back" {
  expect moves(["Ann 30 145 260 360", "Bea 30 130 DNF -"]) == ["Ann across 0-2"]
}

test "the largest part of a group that has just formed decides who came from behind" {
  riders: [Str] = [
    "Ann 90 170 230 300", "Bea 90 190 290 390", "Cy 0 100 240 300", "Dee 0 100 240 300",
  ]
  expect moves(riders) == ["Ann up 0-3"]
  expect moves(riders + ["Eve 0 100 240 300"]) == ["Ann across 0-3"]
}

test "a lone rider who joins as well, or one who was missing, isn't a host" {
  story = story_with([
    "Ann 60 130 200 300", "Bea 0 - 200 300", "Cy 0 - 200 300", "Dee 0 - 200 300",
    "Eve 0 80 200 300",
  ])
  expect find_crossings(story).map(crossing => crossing.hosts.riders) == [[5, 6]]
}

test "two who go together didn't cross alone, even if they part on the way" {
  expect moves(["Ann 60 100 200 300", "Bea 60 100 200 300"]).is_empty()
  expect moves(["Ann 60 120 200 300", "Bea 60 140 200 300"]).is_empty()
}

test "a rider who follows another across, alone, has crossed too" {
  expect moves(["Ann 60 130 200 300", "Bea 60 100 200 300"]) == ["Bea up 0-1", "Ann up 0-2"]
  expect moves(["Ann 60 140 220 300", "Bea 60 120 200 300"]) == ["Bea up 0-2", "Ann up 0-3"]
}

test "a rider who gets back to their own group hasn't crossed, though it has joined another" {
  expect moves([
    "Ann 30 130 200 300", "Bea 30 100 200 300", "Cy 30 100 200 300", "Dee 30 145 245 345",
  ]).is_empty()
}

test "an attack that's caught, or that reaches nobody, isn't a crossing" {
  expect moves(["Ann 60 130 260 360"]).is_empty()
  expect moves(["Ann 60 130 220 280"]).is_empty()
}

test "a rider who missed a checkpoint on the way isn't said to have been alone" {
  expect moves(["Ann 60 - 200 300"]).is_empty()
  expect moves(["Ann 60 130 - 300"]).is_empty()
}

test "a rider whose only companion retires hasn't left a group" {
  expect moves(["Ann 30 100 200 300", "Bea 30 DNF - -"]).is_empty()
}

test "riders with no time who may have come along are known" {
  story = story_with(["Ann 60 130 200 300", "Bea 60 - - 360", "Cy 0 - 200 300", "Dee 0 - 260 360"])
  expect find_crossings(story).map(crossing => crossing.unseen(story)) == [[1, 2]]
}

test "a rider with no time at either end of a crossing may have come along, if they turn up after" {
  story = story_with(["Ann 60 160 200 300", "Bea 60 - - 300", "Cy 60 - - 360", "Dee - - - -"])
  expect find_crossings(story).map(crossing => crossing.unseen(story)) == [[1]]
}

fn mates(story: Story, at: Int, rider: Size) -> List<Size> {
  situation = story.stages[at].situations[rider]
  if situation is not :pack(_) { return [] }
  story.stages[at].riders_in(situation).filter(other => other != rider)
}

fn looks_like_crossing(story: Story, rider: Size, left: Int, joined: Int) -> Bool {
  for at in left + 1..joined {
    if story.stages[at].behind(rider) is none or mates(story, at, rider).size > 0 { return false }
  }

  (before, after) = (mates(story, left, rider), mates(story, joined, rider))
  reunited = before.filter(other => after.has(other))
  elsewhere = before.count(other => story.stages[joined].behind(other) is not none) - reunited.size
  went_first = reunited.all(mate => {
    mates(story, joined - 1, mate).any(other => {
      other != rider and not before.has(other) and story.stages[left].behind(other) is not none
    })
  })

  before.any(other => story.stages[left + 1].behind(other) is not none)
    and (reunited.is_empty() or (went_first and reunited.size < elsewhere))
    and after.any(host => mates(story, joined - 1, host).any(other => after.has(other)))
}

test "every crossing is found, and nothing else" (rolls: List<Rolls>) {
  story = tell(rolled_race(rolls), 5 * second)
  found = find_crossings(story).map(crossing => (crossing.rider, crossing.left, crossing.joined))
  for rider in 0..rolls.size {
    for joined in 1..4 {
      for left in 0..joined {
        expect found.count(it => it == (rider, left, joined))
          == Int(looks_like_crossing(story, rider, left, joined))
      }
    }
  }
}

// This goes by the riders' times, and not by the packs that they're in.
fn expected_way(story: Story, crossing: Crossing) -> Way {
  Crossing { rider, left, joined, hosts, .. } = crossing
  (own, host) = (time_at(story, joined - 1, rider), time_at(story, joined - 1, hosts.riders[0]))
  times = mates(story, left, rider)
    .filter(mate => not mates(story, joined, rider).has(mate))
    .filter_map(mate => story.race.riders[mate].marks[joined].time())
  ahead = times.count(time => time < time_at(story, joined, rider))
  behind = times.count(time => time > time_at(story, joined, rider))
  if host < own and behind > ahead { return :bridged }
  if host > own and ahead > behind { return :dropped_back }
  :crossed
}

fn time_at(story: Story, at: Int, rider: Size) -> Int {
  story.race.riders[rider].marks[at].time() else panic("the rider has a time there")
}

test "the way that a rider went agrees with where their old group was" (rolls: List<Rolls>) {
  story = tell(rolled_race(rolls), 5 * second)
  for crossing in find_crossings(story) { expect crossing.way == expected_way(story, crossing) }
}
