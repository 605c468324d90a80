// Says in words what the times show.
import ./clock { show_gap, show_time }
import ./crossings { Crossing, Way }
import ./packs { Situation }
import ./race { Checkpoint, Rider }
import ./story { Stage, Story }

const ordinals: List<Text> = ["first", "second", "third", "fourth", "fifth", "sixth", "seventh"]

pub fn distance(checkpoint: Checkpoint) -> Text {
  if checkpoint.km is some(km) { "km {km.to_fixed(2).without_trailing_zeros()}" } else { "" }
}

pub fn checkpoint_name(story: Story, at: Size) -> Text {
  checkpoint = story.race.checkpoints[at]
  if checkpoint.name == "" { distance(checkpoint) } else { checkpoint.name }
}

// The distance, unless it's all that the checkpoint has for a name.
pub fn checkpoint_detail(story: Story, at: Size) -> Text {
  checkpoint = story.race.checkpoints[at]
  if checkpoint.name == "" { "" } else { distance(checkpoint) }
}

// The peloton is a pack with more than half of the riders who have a time.
pub fn situation_name(stage: Stage, situation: Situation) -> Text {
  number = match situation {
    :pack(number) => number
    :missing => return "missing"
    :out => return "out of the race"
  }

  size = stage.packs[number].size
  if size == 1 {
    return if number == 0 { "alone in front" } else { "alone" }
  }

  if 2 * size > stage.packs.sum(pack => pack.size) { return "the peloton" }
  if number == 0 { return "the lead group" }
  chasers_ahead = stage.packs[1..number].count(pack => pack.size > 1)
  ordinal = ordinals.get(chasers_ahead) else return "chase group {chasers_ahead + 1}"
  "the {ordinal} chase group"
}

pub fn capitalized(text: Str) -> Text {
  first = text.first_chars(1)
  "{first.upper_ascii()}{text[first.size..]}"
}

// Writes "a", "a and b" or "a, b and c".
pub fn listed(items: [Text], joint: Str = "and") -> Text {
  last = items.last() else return ""
  if items.size == 1 { last } else { "{items[..items.size - 1].join(", ")} {joint} {last}" }
}

const most_named = 6

pub fn names(story: Story, riders: [Size]) -> Text {
  listed_briefly(riders.map(rider => story.race.riders[rider].name))
}

fn listed_briefly(all: [Text]) -> Text {
  if all.size <= most_named { return listed(all) }
  "{all[..most_named - 1].join(", ")} and {all.size - most_named + 1} others"
}

fn name_with_status(rider: Rider) -> Text {
  if rider.status_word is some(word) { "{rider.name} ({word})" } else { rider.name }
}

// A rider's time behind the leader, or else why there isn't one.
pub fn standing(stage: Stage, rider: Size) -> Text {
  require rider < stage.situations.size
  claim match stage.situations[rider] {
    :pack(_) => stage.behind(rider) is some(behind) and result == show_gap(behind)
    :missing => result == "missing"
    :out => result == "out"
  }

  if stage.behind(rider) is some(behind) { return show_gap(behind) }
  if stage.situations[rider] == :out { "out" } else { "missing" }
}

pub const flag_label = "leader not timed"

// Why a checkpoint is flagged, or none if it isn't.
pub fn flag_reason(story: Story, at: Size) -> Text? {
  flag = try story.flags[at]
  led = "{names(story, flag.missing)} led at {checkpoint_name(story, flag.led_at)}"
  verb = if flag.missing.size == 1 { "has" } else { "have" }
  "{led}, but {verb} no time at {checkpoint_name(story, at)}."
}

pub fn headline(story: Story) -> Text {
  reason = flag_reason(story, story.stages.size - 1) else return outcome(story)
  "{outcome(story)} {reason}"
}

fn outcome(story: Story) -> Text {
  last = story.stages.size - 1
  stage = story.stages[last]
  most = story.stages.map(it => it.packs.size).max() else 0
  field = story.race.riders.size.with_noun("rider", "riders")
  if most == 0 { return "{field} went untimed at every checkpoint." }
  shape = if most > 1 { "broke into as many as {most} packs" } else { "stayed in one pack" }
  front = stage.packs.first() else return "{field} {shape}."
  leaders = front
    .filter(rider => stage.behind(rider) == 0)
    .map(rider => name_with_status(story.race.riders[rider]))
  reached = "{listed_briefly(leaders)} led at {checkpoint_name(story, last)}"
  if front.size > 1 {
    return "{field} {shape}. {reached}, in a pack of {front.size}."
  }

  if stage.packs.size == 1 { return "{field} {shape}. {reached}." }
  "{field} {shape}. {reached}, alone by {show_time(stage.pack_behind(1))}."
}

pub table deed(way: Way) -> Str {
  :bridged      => "bridged alone"
  :dropped_back => "dropped back alone"
  :crossed      => "crossed alone"
}

// The rest of the sentence that begins with the rider's name and their deed.
pub fn route(story: Story, crossing: Crossing) -> Text {
  from = whereabouts(story, crossing.left, crossing.rider)
  "from {from} to {whereabouts(story, crossing.joined, crossing.rider)}."
}

fn whereabouts(story: Story, at: Size, rider: Size) -> Text {
  stage = story.stages[at]
  group = situation_name(stage, stage.situations[rider])
  "{group} at {checkpoint_name(story, at)} ({standing(stage, rider)})"
}

pub fn doubt(story: Story, crossing: Crossing) -> Text? {
  unseen = crossing.unseen(story)
  if unseen.is_empty() { return none }
  "{names(story, unseen)} missed a checkpoint on the way, and may have come along unseen."
}
