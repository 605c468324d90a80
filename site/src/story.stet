// Works out a whole race: its packs at each checkpoint, and the streams of riders between them.
import ./flags { Flag, are_flags_of, find_flags }
import ./packs { Situation, find_situations }
import ./race { Mark, Millis, Race }
import ./streams { Stream, count_between, find_streams, is_ascending, is_front_to_back }

// The race as it passed one checkpoint. Each list of riders is in the order that they passed.
pub type Stage {
  pub readonly marks: List<Mark>,
  pub readonly situations: List<Situation>,
  pub readonly packs: List<List<Size>>,
}
  claim situations_follow_times(self) and lists_match(@packs, @situations)
  claim every pack in @packs { not pack.is_empty() and is_in_order(pack, @marks) }

// Leg 0 has the streams from checkpoint 0 to checkpoint 1, and so on. There may be a flag for each
// checkpoint.
pub type Story {
  pub readonly race: Race,
  pub readonly stages: List<Stage>,
  pub readonly legs: List<List<Stream>>,
  pub readonly flags: List<Flag?>,
}
  claim @stages.size == @race.checkpoints.size and @legs.size == max(@stages.size - 1, 0)
  claim every stage in @stages { stage.situations.size == @race.riders.size }
  claim every stage in @stages { situations_follow_times(stage) }
  // A stream holds only riders who went from its one end to its other.
  claim every at, leg in @legs {
    every stream in leg {
      every rider in stream.riders {
        rider < @race.riders.size
          and @stages[at].situations[rider] == stream.from
          and @stages[at + 1].situations[rider] == stream.to
      }
    }
  }
  // Riders who went the same way are in the same stream.
  claim every leg in @legs {
    every a in leg {
      every b in leg {
        if a.from == b.from and a.to == b.to { a.riders == b.riders }
      }
    }
  }
  // Every rider is in a stream on every leg.
  claim every leg in @legs {
    every rider in 0..@race.riders.size {
      any stream in leg { stream.riders.has(rider) }
    }
  }
  // A stream isn't empty, and is as large as the number who went its way.
  claim every at, leg in @legs {
    is_front_to_back(leg) and every stream in leg {
      is_ascending(stream.riders)
        and 0
          < stream.riders.size
          == count_between(
            @stages[at].situations,
            @stages[at + 1].situations,
            stream.from,
            stream.to,
          )
    }
  }

// The riders in packs are those with a time, and nobody is in a pack behind a slower rider's.
spec fn situations_follow_times(stage: Stage) -> Bool {
  stage.marks.size == stage.situations.size and every a, mark_a in stage.marks {
    (mark_a is :timed(_)) == (stage.situations[a] is :pack(_)) and every b, mark_b in stage.marks {
      if mark_a is :timed(front) and mark_b is :timed(rear) and front <= rear {
        stage.situations[a] is :pack(ahead)
          and stage.situations[b] is :pack(behind)
          and ahead <= behind
      }
    }
  }
}

pub fn tell(race: Race, gap: Millis) -> Story {
  claim identical(result.race, race)
  claim every at, stage in result.stages {
    stage.marks == race.riders.map(rider => rider.mark_at(at))
      and stage.situations == find_situations(stage.marks, gap)
      and lists_match(stage.packs, stage.situations)
  }

  // Every rider comes out of every leg, in a stream that joins their situations at its two ends.
  claim every at, leg in result.legs {
    every rider in 0..race.riders.size {
      any stream in leg {
        stream.riders.has(rider)
          and stream.from == result.stages[at].situations[rider]
          and stream.to == result.stages[at + 1].situations[rider]
      }
    }
  }

  // However many checkpoints they miss, a rider is only out if the sheet has said so by then.
  claim every at, stage in result.stages {
    every number, rider in race.riders {
      if stage.situations[number] == :out { rider.marks[..at + 1].has(:out) }
    }
  }

  claim result.flags.size == result.stages.size and are_flags_of(result.flags, result.stages)

  stages = List.filled_by(race.checkpoints.size, at => stage_at(race, at, gap))
  legs = List.filled_by(max(stages.size - 1, 0), at => {
    find_streams(stages[at].situations, stages[at + 1].situations)
  })

  Story { race, flags: find_flags(stages), stages, legs }
}

fn stage_at(race: Race, at: Size, gap: Millis) -> Stage {
  require at < race.checkpoints.size
  claim result.marks == race.riders.map(rider => rider.mark_at(at))
  claim result.situations == find_situations(result.marks, gap)
  claim every number, rider in race.riders {
    match rider.marks[at] {
      :timed(_) => result.situations[number] is :pack(_)
      :out => result.situations[number] == :out
      :blank if rider.marks[..at].has(:out) => result.situations[number] == :out
      :blank => result.situations[number] == :missing
    }
  }

  marks = race.riders.map(rider => rider.mark_at(at))
  situations = find_situations(marks, gap)
  Stage { packs: list_packs(marks, situations), marks, situations }
}

// Each pack lists all of the riders whose situation it is, and no others.
spec fn lists_match(packs: [List<Size>], situations: [Situation]) -> Bool {
  every number, pack in packs {
    every rider in pack { situations.get(rider) == Situation.pack(number) }
  }
    and every rider, situation in situations {
      if situation is :pack(number) { number < packs.size and packs[number].has(rider) }
    }
}

// Each rider is listed once, behind all who were faster. Those on one time are in the sheet's
// order.
spec fn is_in_order(pack: [Size], marks: [Mark]) -> Bool {
  every j in 0..pack.size {
    every i in 0..j {
      marks.get(pack[i]) is some(:timed(first))
        and marks.get(pack[j]) is some(:timed(second))
        and (first < second or (first == second and pack[i] < pack[j]))
    }
  }
}

fn list_packs(marks: [Mark], situations: [Situation]) -> List<List<Size>> {
  proved require every rider, situation in situations {
    if situation is :pack(number) {
      marks.get(rider) is some(:timed(_))
        and every ahead in 0..number { situations.has(:pack(ahead)) }
    }
  }

  claim lists_match(result, situations)
  claim every pack in result { not pack.is_empty() and is_in_order(pack, marks) }

  var packs = List<List<Size>>()
  for rider, situation in situations {
    invariant packs.is_empty() or situations.has(:pack(packs.size - 1))
    invariant lists_match(packs, situations[..rider])
    invariant every pack in packs { is_ascending(pack) }

    :pack(number) = situation else continue
    packs.grow_to(number + 1, [])
    packs[number].push(rider)
  }

  packs.map(pack => in_passing_order(pack, marks))
}

fn in_passing_order(riders: [Size], marks: [Mark]) -> List<Size> {
  proved require is_ascending(riders)
  proved require every rider in riders { marks.get(rider) is some(:timed(_)) }
  claim is_permutation(result, riders) and is_in_order(result, marks)

  riders.sorted_by(rider => marks[rider].time() else 0)
}

// The riders in a situation. Those in a pack are in the order that they passed.
pub fn Stage.riders_in(self, situation: Situation) -> List<Size> {
  claim if situation is not :pack(_) { result.size == @situations.count_of(situation) }
  claim every rider in result { @situations.get(rider) == situation }
  claim every rider, other in @situations {
    if other == situation { result.has(rider) }
  }

  claim every j in 0..result.size {
    every i in 0..j { result[i] != result[j] }
  }

  if situation is :pack(number) { return @packs[number] }
  var riders = List<Size>()
  for rider, other in @situations {
    if other == situation { riders.push(rider) }
  }

  riders
}

// Somebody passed at this time, and nobody before it.
spec fn is_fastest(time: Int, marks: [Mark]) -> Bool {
  (any mark in marks { mark is :timed(other) and other == time }) and every mark in marks {
    if mark is :timed(other) { time <= other }
  }
}

// How long after the leader a rider passed, or none if they have no time here.
pub fn Stage.behind(self, rider: Size) -> Int? {
  require rider < @marks.size
  claim (result is none) == (@marks[rider] is not :timed(_))
  claim if result is some(behind) {
    @marks[rider] is :timed(time) and is_fastest(time - behind, @marks)
  }

  // Nobody is shown as ahead of the leader.
  claim if result is some(behind) { behind >= 0 }

  time = try @marks[rider].time()
  time - (try @marks[@packs[0][0]].time())
}

// A pack's time is that of its first rider.
pub fn Stage.pack_behind(self, number: Size) -> Int {
  require number < @packs.size
  claim any rider in @packs[number] { @behind(rider) == result }
  claim every rider in @packs[number] { @behind(rider) is some(behind) and result <= behind }
  claim (result == 0) == (number == 0)

  @behind(@packs[number][0]) else panic("everyone in a pack has a time")
}
