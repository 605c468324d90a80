// Picks out the riders who crossed alone from one group to another. A group is two riders or more.
import ./packs { Place }
import ./story { Stage, Story }
import ./streams { Stream }

// Which way a rider went. One who neither clearly gained ground nor lost it has only crossed.
pub type Way = bridged | dropped_back | crossed

// The rider was last with their group at checkpoint `left`, and was with another at `joined`.
// `hosts` is the largest stream of riders that they found there.
pub data Crossing { rider: Size, left: Size, joined: Size, hosts: Stream, way: Way }

fn are_together(stage: Stage, a: Size, b: Size) -> Bool {
  stage.places[a] is :pack(_) and stage.places[a] == stage.places[b]
}

fn has_company(stage: Stage, rider: Size) -> Bool {
  for other in 0..stage.places.size {
    if other != rider and are_together(stage, rider, other) { return true }
  }

  false
}

// If the rider reached their pack at `joined` by themselves, this is where they left the last one.
fn find_departure(stages: [Stage], rider: Size, joined: Size) -> Size? {
  require joined < stages.size
  require every stage in stages { rider < stage.places.size == stages[joined].places.size }
  claim if result is some(left) { rode_alone(stages, rider, left, joined) }

  if stages[joined].places[rider] is not :pack(_) { return none }
  for left in reverse 0..joined {
    // Where a rider has no time, nobody can say that they were alone.
    if stages[left].places[rider] is not :pack(_) { return none }
    if not has_company(stages[left], rider) { continue }
    for other in 0..stages[left].places.size {
      if other == rider { continue }
      if are_together(stages[left], rider, other) and are_together(stages[joined], rider, other) {
        return none
      }
    }

    return left
  }

  none
}

// The rider was timed all the way. Nobody was with them at a checkpoint in between, and nobody
// from the group that they left was in the one that they joined.
spec fn rode_alone(stages: [Stage], rider: Size, left: Int, joined: Int) -> Bool {
  0 <= left < joined < stages.size
    and every stage in stages { rider < stage.places.size == stages[joined].places.size }
    and every at in left..=joined { stages[at].places[rider] is :pack(_) }
    and every other in 0..stages[joined].places.size {
      if other != rider {
        not (shares(stages[left], rider, other) and shares(stages[joined], rider, other))
          and every at in left + 1..joined { not shares(stages[at], rider, other) }
      }
    }
}

spec fn shares(stage: Stage, a: Int, b: Int) -> Bool { stage.places[a] == stage.places[b] }

// The rider came up to the hosts from behind, and was then ahead of most of their old group.
spec fn gained_ground(stages: [Stage], rider: Size, left: Int, joined: Int, hosts: Stream) -> Bool {
  mates = timed_mates(stages[left], stages[joined], rider)
  2 * mates.count(mate => was_faster(stages[joined], rider, mate)) > mates.size
    and every host in hosts.riders { was_faster(stages[joined - 1], host, rider) }
}

// The hosts came up to the rider from behind, who was then behind most of their old group.
spec fn lost_ground(stages: [Stage], rider: Size, left: Int, joined: Int, hosts: Stream) -> Bool {
  mates = timed_mates(stages[left], stages[joined], rider)
  2 * mates.count(mate => was_faster(stages[joined], mate, rider)) > mates.size
    and every host in hosts.riders { was_faster(stages[joined - 1], rider, host) }
}

// Those who were with the rider at `departure`, and have a time at `arrival`.
spec fn timed_mates(departure: Stage, arrival: Stage, rider: Int) -> [Int] {
  range_list(0, departure.places.size).filter(other => {
    other != rider
      and shares(departure, rider, other)
      and arrival.marks.get(other) is some(:timed(_))
  })
}

spec fn was_faster(stage: Stage, a: Int, b: Int) -> Bool {
  stage.marks.get(a) is some(:timed(first))
    and stage.marks.get(b) is some(:timed(second))
    and first < second
}

// The crossings are in the order that they ended along the road, and from the front of the race.
pub fn find_crossings(story: Story) -> List<Crossing> {
  claim every crossing in result {
    rode_alone(story.stages, crossing.rider, crossing.left, crossing.joined)
  }

  // The hosts are two or more of the group that the rider joined.
  claim every crossing in result {
    crossing.hosts.riders.size >= 2 and every host in crossing.hosts.riders {
      host < story.race.riders.size and shares(story.stages[crossing.joined], crossing.rider, host)
    }
  }

  // A rider has bridged, or dropped back, exactly when the times show it.
  claim every crossing in result {
    Crossing { rider, left, joined, hosts, way } = crossing
    (way == :bridged) == gained_ground(story.stages, rider, left, joined, hosts)
      and (way == :dropped_back) == lost_ground(story.stages, rider, left, joined, hosts)
  }

  var crossings = List<Crossing>()
  for at, leg in story.legs {
    for stream in leg {
      [rider] = stream.riders else continue
      left = find_departure(story.stages, rider, at + 1) else continue
      hosts = largest_group(leg, stream.to) else continue
      if rode_on_without(story, rider, left) {
        way = find_way(story, rider, left, at + 1, hosts)
        crossings.push(Crossing { rider, left, joined: at + 1, hosts, way })
      }
    }
  }

  crossings
}

fn largest_group(leg: [Stream], to: Place) -> Stream? {
  claim if result is some(group) {
    leg.has(group) and group.to == to and group.from is :pack(_) and group.riders.size >= 2
  }

  groups = leg.filter(stream => stream.to == to and stream.from is :pack(_))
  largest = try groups.max_by(stream => stream.riders.size)
  if largest.riders.size >= 2 { largest } else { none }
}

// A rider whose companions all vanished didn't leave a group, as far as the times can show.
fn rode_on_without(story: Story, rider: Size, left: Size) -> Bool {
  from = story.stages[left].places[rider]
  story.legs[left].count(stream => stream.from == from and stream.to is :pack(_)) >= 2
}

// The last leg alone can mislead, since a rider may be passed by a group and then chase onto it.
// So it has to agree with where the rider ended up among the group that they left.
fn find_way(story: Story, rider: Size, left: Size, joined: Size, hosts: Stream) -> Way {
  proved require rode_alone(story.stages, rider, left, joined)
  proved require story.legs[joined - 1].has(hosts) and not hosts.riders.is_empty()
  proved require hosts.from is :pack(_) and hosts.from != story.stages[joined - 1].places[rider]
  claim (result == :bridged) == gained_ground(story.stages, rider, left, joined, hosts)
  claim (result == :dropped_back) == lost_ground(story.stages, rider, left, joined, hosts)

  (departure, approach, arrival) =
    (story.stages[left], story.stages[joined - 1], story.stages[joined])
  var mates = List<Int>()
  for other, place in arrival.places {
    if other != rider and place is :pack(_) and are_together(departure, rider, other) {
      mates.push(other)
    }
  }

  ahead = mates.count(mate => arrival.places[mate].rank() < arrival.places[rider].rank())
  behind = mates.count(mate => arrival.places[mate].rank() > arrival.places[rider].rank())
  came_from_behind = hosts.from.rank() < approach.places[rider].rank()

  prove mates == timed_mates(departure, arrival, rider)
  prove ahead == mates.count(mate => was_faster(arrival, mate, rider))
  prove behind == mates.count(mate => was_faster(arrival, rider, mate))

  // None of them is in the rider's new pack, so none is level.
  prove ahead + behind == mates.size

  // The hosts shared a pack, so they were all on one side of the rider.
  prove every host in hosts.riders {
    was_faster(approach, host, rider) == came_from_behind
      and was_faster(approach, rider, host) != came_from_behind
  }

  prove was_faster(approach, hosts.riders[0], rider) == came_from_behind

  if came_from_behind and behind > ahead { return :bridged }
  if not came_from_behind and ahead > behind { return :dropped_back }
  :crossed
}

// The riders who might have come along unseen. They vanished from the group as the rider left it,
// or they turned up in the new one after missing the checkpoint before.
pub fn Crossing.unseen(self, story: Story) -> List<Size> {
  from = story.stages[@left].places[@rider]
  vanished = story.legs[@left].filter(stream => stream.from == from and stream.to == :missing)
  appeared =
    story.legs[@joined - 1].filter(stream => { stream.from == :missing and stream.to == @hosts.to })

  var riders = (vanished + appeared).flat_map(stream => stream.riders).sorted()
  riders.dedup()
  riders
}
