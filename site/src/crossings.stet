// Picks out the riders who crossed alone from one group to another. A group is two riders or more.
//
// Each step is followed by the spec functions that it answers to. One that's named for a step, with
// `_spec` added, gives that step's whole answer.
import ./packs { Situation }
import ./story { Stage, Story }
import ./streams { Stream, count_between, is_front_to_back }

// Which way a rider went. One who neither clearly gained ground nor lost it has only crossed.
pub type Way = bridged | dropped_back | crossed

// The rider was last with their group at checkpoint `left`, and was with another at `joined`.
// `hosts` is the largest stream of riders that they found there.
pub data Crossing { rider: Size, left: Size, joined: Size, hosts: Stream, way: Way }

// The crossings are in the order that they ended along the road, and from the front of the race.
pub fn find_crossings(story: Story) -> List<Crossing> {
  // Every crossing is found, once, and nothing else is.
  claim every crossing in result {
    is_crossing(story.stages, crossing.rider, crossing.left, crossing.joined)
  }

  claim every rider in 0..story.race.riders.size {
    every joined in 0..story.stages.size { misses_none(result, story, rider, joined) }
  }

  claim are_distinct(result)

  claim every crossing in result {
    Crossing { rider, joined, hosts, .. } = crossing
    are_hosts(hosts, story.stages[joined - 1], story.stages[joined], rider)
  }

  // The hosts are two or more of the group that the rider joined.
  claim every crossing in result {
    crossing.hosts.riders.size >= 2 and every host in crossing.hosts.riders {
      host < story.race.riders.size and shares(story.stages[crossing.joined], crossing.rider, host)
    }
  }

  // A rider has bridged, or dropped back, exactly when the times show it.
  claim every crossing in result {
    Crossing { rider, left, joined, hosts, way } = crossing
    (way == :bridged) == gained_ground(story.stages, rider, left, joined, hosts)
      and (way == :dropped_back) == lost_ground(story.stages, rider, left, joined, hosts)
  }

  var crossings = List<Crossing>()
  for joined in 1..story.stages.size {
    invariant every found in crossings { found.joined < joined and agrees_with_times(story, found) }

    crossings.append(crossings_at(story, joined))
  }

  crossings
}

// The rider rode alone from one group to another. Somebody from the old one was timed at the next
// checkpoint, and two or more of the new one had arrived together from one pack.
spec fn is_crossing(stages: [Stage], rider: Size, left: Int, joined: Int) -> Bool {
  rode_alone(stages, rider, left, joined)
    and changed_group_spec(stages[left], stages[joined - 1], stages[joined], rider)
    and had_mates_ride_on_spec(stages[left], stages[left + 1], rider)
    and any from in stages[joined - 1].situations {
      from is :pack(_) and gave(stages[joined - 1], stages[joined], from, rider) >= 2
    }
}

// It's a crossing, and its hosts and its way are those that the times show.
spec fn agrees_with_times(story: Story, crossing: Crossing) -> Bool {
  Crossing { rider, left, joined, hosts, way } = crossing
  is_crossing(story.stages, rider, left, joined)
    and are_hosts(hosts, story.stages[joined - 1], story.stages[joined], rider)
    and hosts.riders.size >= 2
    and (every host in hosts.riders { host < story.race.riders.size })
    and (way == :bridged) == gained_ground(story.stages, rider, left, joined, hosts)
    and (way == :dropped_back) == lost_ground(story.stages, rider, left, joined, hosts)
}

spec fn are_distinct(crossings: [Crossing]) -> Bool {
  every j in 0..crossings.size {
    every i in 0..j {
      crossings[i].rider != crossings[j].rider or crossings[i].joined != crossings[j].joined
    }
  }
}

// If the rider ended a crossing at this checkpoint, it's in the list.
spec fn misses_none(crossings: [Crossing], story: Story, rider: Size, joined: Int) -> Bool {
  every left in 0..joined {
    if is_crossing(story.stages, rider, left, joined) {
      any found in crossings {
        found.rider == rider and found.left == left and found.joined == joined
      }
    }
  }
}

fn crossings_at(story: Story, joined: Size) -> List<Crossing> {
  proved require 0 < joined < story.stages.size
  claim every found in result { found.joined == joined and agrees_with_times(story, found) }
  claim are_distinct(result)
  claim every rider in 0..story.race.riders.size { misses_none(result, story, rider, joined) }

  leg = story.legs[joined - 1]
  var crossings = List<Crossing>()
  for at, stream in leg {
    invariant every found in crossings {
      found.joined == joined
        and agrees_with_times(story, found)
        and any done in leg[..at] { done.riders.has(found.rider) }
    }

    invariant every done in leg[..at] {
      done.riders.size != 1 or misses_none(crossings, story, done.riders[0], joined)
    }

    [rider] = stream.riders else continue
    prove every done in 0..at { not leg[done].riders.has(rider) }
    if crossing_to(story, rider, joined) is some(crossing) { crossings.push(crossing) }
  }

  // A rider who shared a stream on the last leg didn't cross alone.
  prove every stream in leg {
    every rider in stream.riders { misses_none(crossings, story, rider, joined) }
  } by {
    if stream.riders.size > 1 {
      other = if stream.riders[0] == rider { stream.riders[1] } else { stream.riders[0] }
      prove other != rider
        and shares(story.stages[joined - 1], rider, other)
        and shares(story.stages[joined], rider, other)
    }
  }

  crossings
}

// The crossing that a rider ended at one checkpoint, if they did.
fn crossing_to(story: Story, rider: Size, joined: Size) -> Crossing? {
  proved require rider < story.race.riders.size and 0 < joined < story.stages.size
  claim if result is some(found) {
    found.rider == rider and found.joined == joined and agrees_with_times(story, found)
  }

  claim every left in 0..joined {
    if is_crossing(story.stages, rider, left, joined) {
      result is some(found) and found.left == left
    }
  }

  left = try find_departure(story.stages, rider, joined)
  hosts = try find_hosts(story, rider, joined)
  if not had_mates_ride_on(story, rider, left) { return none }
  if not changed_group(story.stages[left], story.stages[joined - 1], story.stages[joined], rider) {
    return none
  }

  // At least one of the hosts is somebody else, who wasn't with the rider on the way.
  spec host = if hosts.riders[0] == rider { hosts.riders[1] } else { hosts.riders[0] }
  prove host != rider and not shares(story.stages[joined - 1], rider, host)

  Crossing { rider, left, joined, hosts, way: find_way(story, rider, left, joined, hosts) }
}

// If the rider reached their pack at `joined` by themselves, this is where they left the last one.
fn find_departure(stages: [Stage], rider: Size, joined: Size) -> Size? {
  require joined < stages.size
  require every stage in stages {
    rider < stage.situations.size == stages[joined].situations.size
  }

  claim if result is some(left) { rode_alone(stages, rider, left, joined) }
  claim every left in 0..joined {
    if rode_alone(stages, rider, left, joined)
        and had_mates_ride_on_spec(stages[left], stages[left + 1], rider) {
      result == left
    }
  }

  if stages[joined].situations[rider] is not :pack(_) { return none }
  for left in reverse 0..joined {
    // So far, going back, the rider has had a time and no company.
    invariant every at in left..joined {
      stages[at].situations[rider] is :pack(_) and is_alone(stages[at], rider)
    }

    // Where a rider has no time, nobody can say that they were alone.
    if stages[left].situations[rider] is not :pack(_) { return none }
    if not has_company(stages[left], rider) { continue }
    if left + 1 < joined { return left }
    for other in 0..stages[left].situations.size {
      // Nobody so far was with the rider at both ends.
      invariant every done in 0..other {
        done == rider
          or not (shares(stages[left], rider, done) and shares(stages[joined], rider, done))
      }

      if other == rider { continue }
      if are_together(stages[left], rider, other) and are_together(stages[joined], rider, other) {
        return none
      }
    }

    return left
  }

  none
}

// The rider was timed all the way. Nobody was with them at a checkpoint in between, or if there's
// no such checkpoint, at both ends.
spec fn rode_alone(stages: [Stage], rider: Size, left: Int, joined: Int) -> Bool {
  0 <= left < joined < stages.size
    and every stage in stages {
      rider < stage.situations.size == stages[joined].situations.size
    }
    and every at in left..=joined { stages[at].situations[rider] is :pack(_) }
    and every other in 0..stages[joined].situations.size {
      if other != rider {
        (left + 1 < joined
            or not (shares(stages[left], rider, other) and shares(stages[joined], rider, other)))
          and every at in left + 1..joined { not shares(stages[at], rider, other) }
      }
    }
}

fn has_company(stage: Stage, rider: Size) -> Bool {
  proved require stage.situations.get(rider) is some(:pack(_))
  claim result != is_alone(stage, rider)

  for other in 0..stage.situations.size {
    if other != rider and are_together(stage, rider, other) { return true }
  }

  false
}

spec fn is_alone(stage: Stage, rider: Size) -> Bool {
  every other, situation in stage.situations {
    other == rider or stage.situations.get(rider) != situation
  }
}

fn find_hosts(story: Story, rider: Size, joined: Size) -> Stream? {
  proved require rider < story.race.riders.size and 0 < joined < story.stages.size
  spec approach = story.stages[joined - 1]
  spec arrival = story.stages[joined]
  claim if result is some(hosts) {
    story.legs[joined - 1].has(hosts)
      and hosts.riders.size >= 2
      and are_hosts(hosts, approach, arrival, rider)
  }

  claim (result is not none) == any from in approach.situations {
    from is :pack(_) and gave(approach, arrival, from, rider) >= 2
  }

  (leg, to) = (story.legs[joined - 1], story.stages[joined].situations[rider])

  // Every situation that gave the group a rider has a stream to it.
  prove every from in approach.situations {
    if gave(approach, arrival, from, rider) > 0 {
      any stream in leg {
        stream.from == from
          and stream.to == to
          and stream.riders.size == gave(approach, arrival, from, rider)
      }
    }
  } by {
    prove any other in 0..approach.situations.size {
      approach.situations[other] == from and arrival.situations[other] == to
    }
  }

  hosts = try largest_group(leg, to)
  prove approach.situations[hosts.riders[0]] == hosts.from
  hosts
}

fn largest_group(leg: [Stream], to: Situation) -> Stream? {
  proved require is_front_to_back(leg)
  claim if result is some(group) {
    leg.has(group) and group.to == to and group.from is :pack(_) and group.riders.size >= 2
  }

  claim every rival in leg {
    if rival.to == to and rival.from is :pack(number) and rival.riders.size >= 2 {
      result is some(group)
        and group.from is :pack(own)
        and (rival.riders.size < group.riders.size
          or (rival.riders.size == group.riders.size and own <= number))
    }
  }

  groups = leg.filter(stream => stream.to == to and stream.from is :pack(_))
  largest = try groups.max_by(stream => stream.riders.size)
  if largest.riders.size >= 2 { largest } else { none }
}

// The hosts are all who came from the pack that gave the new group the most riders. Of two packs
// that gave as many, it's the one in front.
spec fn are_hosts(hosts: Stream, approach: Stage, arrival: Stage, rider: Size) -> Bool {
  hosts.from is :pack(own)
    and arrival.situations.get(rider) == hosts.to
    and every other, situation in approach.situations {
      hosts.riders.has(other)
        == (situation == hosts.from and arrival.situations.get(other) == hosts.to)
    }
    and every from in approach.situations {
      if from is :pack(number) {
        most = gave(approach, arrival, hosts.from, rider)
        rival = gave(approach, arrival, from, rider)
        rival < most or (rival == most and own <= number)
      }
    }
}

// How many riders came from a situation to the one where this rider arrived.
spec fn gave(approach: Stage, arrival: Stage, from: Situation, rider: Size) -> Int {
  to = arrival.situations.get(rider) else return 0
  count_between(approach.situations, arrival.situations, from, to)
}

// A rider whose companions all vanished didn't leave a group, as far as the times can show.
fn had_mates_ride_on(story: Story, rider: Size, left: Size) -> Bool {
  proved require left + 1 < story.stages.size and rider < story.race.riders.size
  proved require story.stages[left + 1].situations[rider] is :pack(_)
  proved require every other in 0..story.race.riders.size {
    other == rider
      or not (shares(story.stages[left], rider, other)
        and shares(story.stages[left + 1], rider, other))
  }

  claim result == had_mates_ride_on_spec(story.stages[left], story.stages[left + 1], rider)

  from = story.stages[left].situations[rider]
  story.legs[left].count(stream => stream.from == from and stream.to is :pack(_)) >= 2
}

spec fn had_mates_ride_on_spec(departure: Stage, next: Stage, rider: Size) -> Bool {
  any other, situation in departure.situations {
    other != rider
      and departure.situations.get(rider) == situation
      and next.situations.get(other) is some(:pack(_))
  }
}

fn changed_group(departure: Stage, approach: Stage, arrival: Stage, rider: Size) -> Bool {
  proved require departure.situations.size == approach.situations.size == arrival.situations.size
  proved require departure.situations.get(rider) is some(:pack(_))
  proved require arrival.situations.get(rider) is some(:pack(_))
  claim result == changed_group_spec(departure, approach, arrival, rider)

  var reunited = List<Int>()
  for other in 0..departure.situations.size {
    if other != rider
        and are_together(departure, rider, other)
        and are_together(arrival, rider, other) {
      reunited.push(other)
    }
  }

  prove reunited == reunited_mates(departure, arrival, rider)
  if reunited.is_empty() { return true }
  reunited.size < mates_elsewhere(departure, arrival, rider).size
    and reunited.all(mate => was_across(departure, approach, mate))
}

// Any of the old group who are in the new one had already crossed by the checkpoint before, and
// more of the old group are elsewhere. Otherwise the rider only came back, or may have had company.
spec fn changed_group_spec(departure: Stage, approach: Stage, arrival: Stage, rider: Size) -> Bool {
  reunited = reunited_mates(departure, arrival, rider)
  reunited.is_empty()
    or (reunited.size < mates_elsewhere_spec(departure, arrival, rider).size
      and every mate in reunited { was_across_spec(departure, approach, mate) })
}

spec fn reunited_mates(departure: Stage, arrival: Stage, rider: Size) -> [Int] {
  range_list(0, departure.situations.size).filter(other => {
    other != rider and shares(departure, rider, other) and shares(arrival, rider, other)
  })
}

fn was_across(departure: Stage, approach: Stage, rider: Size) -> Bool {
  proved require rider < departure.situations.size == approach.situations.size
  claim result == was_across_spec(departure, approach, rider)

  for other, situation in departure.situations {
    if situation is :pack(_)
        and situation != departure.situations[rider]
        and are_together(approach, other, rider) {
      return true
    }
  }

  false
}

// By `approach`, the rider was in a pack with somebody who'd been in another at `departure`.
spec fn was_across_spec(departure: Stage, approach: Stage, rider: Int) -> Bool {
  any other, situation in departure.situations {
    situation is :pack(_)
      and departure.situations.get(rider) != situation
      and approach.situations.get(other) is some(:pack(_))
      and approach.situations.get(rider) == approach.situations.get(other)
  }
}

fn mates_elsewhere(departure: Stage, arrival: Stage, rider: Size) -> List<Int> {
  proved require departure.situations.size == arrival.situations.size
  proved require departure.situations.get(rider) is some(:pack(_))
  claim result == mates_elsewhere_spec(departure, arrival, rider)

  var mates = List<Int>()
  for other, situation in arrival.situations {
    is_elsewhere = situation is :pack(_) and situation != arrival.situations[rider]
    if is_elsewhere and are_together(departure, rider, other) { mates.push(other) }
  }

  mates
}

// Those who were with the rider at `departure`, and are in another pack at `arrival`.
spec fn mates_elsewhere_spec(departure: Stage, arrival: Stage, rider: Int) -> [Int] {
  range_list(0, departure.situations.size).filter(other => {
    other != rider
      and shares(departure, rider, other)
      and arrival.marks.get(other) is some(:timed(_))
      and not shares(arrival, rider, other)
  })
}

// The last leg alone can mislead, since a rider may be passed by a group and then chase onto it.
// So it has to agree with where the rider ended up among the group that they left.
fn find_way(story: Story, rider: Size, left: Size, joined: Size, hosts: Stream) -> Way {
  proved require rode_alone(story.stages, rider, left, joined)
  proved require story.legs[joined - 1].has(hosts) and not hosts.riders.is_empty()
  proved require hosts.from is :pack(_) and hosts.from != story.stages[joined - 1].situations[rider]
  claim (result == :bridged) == gained_ground(story.stages, rider, left, joined, hosts)
  claim (result == :dropped_back) == lost_ground(story.stages, rider, left, joined, hosts)

  (departure, approach, arrival) =
    (story.stages[left], story.stages[joined - 1], story.stages[joined])
  mates = mates_elsewhere(departure, arrival, rider)
  ahead = mates.count(mate => arrival.situations[mate].rank() < arrival.situations[rider].rank())
  behind = mates.count(mate => arrival.situations[mate].rank() > arrival.situations[rider].rank())
  came_from_behind = hosts.from.rank() < approach.situations[rider].rank()

  prove ahead == mates.count(mate => was_faster(arrival, mate, rider))
  prove behind == mates.count(mate => was_faster(arrival, rider, mate))

  // None of them is in the rider's new pack, so none is level.
  prove ahead + behind == mates.size by { sides_add_up(mates, arrival, rider) }

  // The hosts shared a pack, so they were all on one side of the rider.
  prove every host in hosts.riders {
    was_faster(approach, host, rider) == came_from_behind
      and was_faster(approach, rider, host) != came_from_behind
  }

  prove was_faster(approach, hosts.riders[0], rider) == came_from_behind

  if came_from_behind and behind > ahead { return :bridged }
  if not came_from_behind and ahead > behind { return :dropped_back }
  :crossed
}

// The rider came up to the hosts from behind, and was then ahead of most of their old group.
spec fn gained_ground(stages: [Stage], rider: Size, left: Int, joined: Int, hosts: Stream) -> Bool {
  mates = mates_elsewhere_spec(stages[left], stages[joined], rider)
  2 * mates.count(mate => was_faster(stages[joined], rider, mate)) > mates.size
    and every host in hosts.riders { was_faster(stages[joined - 1], host, rider) }
}

// The hosts came up to the rider from behind, who was then behind most of their old group.
spec fn lost_ground(stages: [Stage], rider: Size, left: Int, joined: Int, hosts: Stream) -> Bool {
  mates = mates_elsewhere_spec(stages[left], stages[joined], rider)
  2 * mates.count(mate => was_faster(stages[joined], mate, rider)) > mates.size
    and every host in hosts.riders { was_faster(stages[joined - 1], rider, host) }
}

spec fn was_faster(stage: Stage, a: Int, b: Int) -> Bool {
  stage.marks.get(a) is some(:timed(first))
    and stage.marks.get(b) is some(:timed(second))
    and first < second
}

proof fn sides_add_up(mates: [Int], stage: Stage, rider: Size) {
  require every mate in mates {
    was_faster(stage, mate, rider) != was_faster(stage, rider, mate)
  }

  claim mates.count(mate => was_faster(stage, mate, rider))
      + mates.count(mate => was_faster(stage, rider, mate))
    == mates.size
}

// The riders who might have come along unseen. They vanished from the group as the rider left it,
// or turned up in the new one after missing the checkpoint before, or were missing all the way and
// were next seen with the rider.
pub fn Crossing.unseen(self, story: Story) -> List<Size> {
  require @left < @joined < story.stages.size and @rider < story.race.riders.size
  spec from = story.stages[@left].situations[@rider]
  claim every other in 0..story.race.riders.size {
    result.has(other)
      == (went(story, @left, other, from, :missing)
        or went(story, @joined - 1, other, :missing, @hosts.to)
        or turned_up_later_spec(story.stages, self, other))
  }

  vanished = riders_going(story, @left, story.stages[@left].situations[@rider], :missing)
  appeared = riders_going(story, @joined - 1, :missing, @hosts.to)
  var unseen = List<Size>()
  for other in 0..story.race.riders.size {
    if vanished.has(other) or appeared.has(other) or @turned_up_later(story, other) {
      unseen.push(other)
    }
  }

  unseen
}

fn Crossing.turned_up_later(self, story: Story, other: Size) -> Bool {
  proved require @left < @joined < story.stages.size
  proved require @rider < story.race.riders.size and other < story.race.riders.size
  claim result == turned_up_later_spec(story.stages, self, other)

  for at in @left..story.stages.size {
    if story.stages[at].situations[other] != :missing {
      return at > @joined and are_together(story.stages[at], other, @rider)
    }
  }

  false
}

spec fn turned_up_later_spec(stages: [Stage], crossing: Crossing, other: Size) -> Bool {
  any seen in crossing.joined + 1..stages.size {
    stages[seen].situations[other] is :pack(_)
      and shares(stages[seen], other, crossing.rider)
      and every at in crossing.left..seen { stages[at].situations[other] == :missing }
  }
}

fn riders_going(story: Story, leg: Size, from: Situation, to: Situation) -> List<Size> {
  proved require leg < story.legs.size
  claim every rider in 0..story.race.riders.size {
    result.has(rider) == went(story, leg, rider, from, to)
  }

  story.legs[leg].first_where(stream => stream.from == from and stream.to == to)?.riders else []
}

spec fn went(story: Story, leg: Int, rider: Size, from: Situation, to: Situation) -> Bool {
  story.stages[leg].situations[rider] == from and story.stages[leg + 1].situations[rider] == to
}

fn are_together(stage: Stage, a: Size, b: Size) -> Bool {
  stage.situations[a] is :pack(_) and stage.situations[a] == stage.situations[b]
}

spec fn shares(stage: Stage, a: Int, b: Int) -> Bool { stage.situations[a] == stage.situations[b] }
