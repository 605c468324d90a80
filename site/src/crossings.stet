// Picks out the riders who crossed alone from one group to another. A group is two riders or more.
import ./packs { Place }
import ./story { Stage, Story }
import ./streams { Stream }

// The rider was last with their group at checkpoint `left`, and was with another at `joined`.
// `hosts` is the largest stream of riders that they found there.
pub data Crossing { rider: Size, left: Size, joined: Size, hosts: Stream }

fn are_together(stage: Stage, a: Size, b: Size) -> Bool {
  stage.places[a] is :pack(_) and stage.places[a] == stage.places[b]
}

fn has_company(stage: Stage, rider: Size) -> Bool {
  for other in 0..stage.places.size {
    if other != rider and are_together(stage, rider, other) { return true }
  }

  false
}

// If the rider reached their pack at `joined` by themselves, this is where they left the last one.
fn find_departure(stages: [Stage], rider: Size, joined: Size) -> Size? {
  require joined < stages.size
  require every stage in stages { rider < stage.places.size == stages[joined].places.size }
  claim if result is some(left) { rode_alone(stages, rider, left, joined) }

  if stages[joined].places[rider] is not :pack(_) { return none }
  for left in reverse 0..joined {
    // Where a rider has no time, nobody can say that they were alone.
    if stages[left].places[rider] is not :pack(_) { return none }
    if not has_company(stages[left], rider) { continue }
    for other in 0..stages[left].places.size {
      if other == rider { continue }
      if are_together(stages[left], rider, other) and are_together(stages[joined], rider, other) {
        return none
      }
    }

    return left
  }

  none
}

// The rider was timed all the way. Nobody was with them at a checkpoint in between, and nobody
// from the group that they left was in the one that they joined.
spec fn rode_alone(stages: [Stage], rider: Size, left: Int, joined: Int) -> Bool {
  0 <= left < joined < stages.size
    and every stage in stages { rider < stage.places.size == stages[joined].places.size }
    and every at in left..=joined { stages[at].places[rider] is :pack(_) }
    and every other in 0..stages[joined].places.size {
      if other != rider {
        not (shares(stages[left], rider, other) and shares(stages[joined], rider, other))
          and every at in left + 1..joined { not shares(stages[at], rider, other) }
      }
    }
}

spec fn shares(stage: Stage, a: Int, b: Int) -> Bool { stage.places[a] == stage.places[b] }

// The crossings are in the order that they ended along the road, and from the front of the race.
pub fn find_crossings(story: Story) -> List<Crossing> {
  claim every crossing in result {
    rode_alone(story.stages, crossing.rider, crossing.left, crossing.joined)
  }

  var crossings = List<Crossing>()
  for at, leg in story.legs {
    for stream in leg {
      [rider] = stream.riders else continue
      left = find_departure(story.stages, rider, at + 1) else continue
      hosts = largest_group(leg, stream.to) else continue
      if rode_on_without(story, rider, left) {
        crossings.push(Crossing { rider, left, joined: at + 1, hosts })
      }
    }
  }

  crossings
}

fn largest_group(leg: [Stream], to: Place) -> Stream? {
  groups = leg.filter(stream => stream.to == to and stream.from is :pack(_))
  largest = try groups.max_by(stream => stream.riders.size)
  if largest.riders.size >= 2 { largest } else { none }
}

// A rider whose companions all vanished didn't leave a group, as far as the times can show.
fn rode_on_without(story: Story, rider: Size, left: Size) -> Bool {
  from = story.stages[left].places[rider]
  story.legs[left].count(stream => stream.from == from and stream.to is :pack(_)) >= 2
}

// Whether the rider went up the road to the new group, rather than falling back to it.
pub fn Crossing.is_forward(self, story: Story) -> Bool {
  @hosts.from.rank() < story.stages[@joined - 1].places[@rider].rank()
}

// The riders who might have come along unseen. They vanished from the group as the rider left it,
// or they turned up in the new one after missing the checkpoint before.
pub fn Crossing.unseen(self, story: Story) -> List<Size> {
  from = story.stages[@left].places[@rider]
  vanished = story.legs[@left].filter(stream => stream.from == from and stream.to == :missing)
  appeared =
    story.legs[@joined - 1].filter(stream => { stream.from == :missing and stream.to == @hosts.to })

  var riders = (vanished + appeared).flat_map(stream => stream.riders).sorted()
  riders.dedup()
  riders
}
