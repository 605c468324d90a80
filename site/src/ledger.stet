// Accounts for what happened to the riders on the way to each checkpoint.
import ./packs { Situation }
import ./story { Story }
import ./streams { Stream }
import ./words { capitalized, flag_reason, listed, names, situation_name }

pub fn events_at(story: Story, at: Size) -> List<Text> {
  stage = story.stages[at]
  var events = List<Text>()
  if flag_reason(story, at) is some(reason) { events.push(reason) }
  if at > 0 { events += splits(story, at - 1) + merges(story, at - 1) }

  missing = stage.riders_in(:missing)
  if not missing.is_empty() { events.push("No time here for {names(story, missing)}.") }
  leavers = stage.riders_in(:out)
    .filter(rider => { at == 0 or story.stages[at - 1].situations[rider] != :out })
  if not leavers.is_empty() { events.push("{names(story, leavers)} left the race.") }

  events
}

// The numbers in each sentence add up to the size of the pack that it's about.
fn splits(story: Story, leg: Size) -> List<Text> {
  stage = story.stages[leg]
  var events = List<Text>()
  for number, pack in stage.packs {
    streams = story.legs[leg].filter(stream => stream.from == :pack(number))
    if streams.size < 2 { continue }
    verb = if streams.count(stream => stream.to is :pack(_)) > 1 { "split into" } else { "became" }
    parts = streams.map(stream => share(stream, stream.to, "missing"))
    name = capitalized(situation_name(stage, :pack(number)))
    events.push("{name} of {pack.size} {verb} {listed(parts)}.")
  }

  events
}

fn merges(story: Story, leg: Size) -> List<Text> {
  stage = story.stages[leg + 1]
  var events = List<Text>()
  for number, pack in stage.packs {
    streams = story.legs[leg].filter(stream => stream.to == :pack(number))
    if streams.size < 2 { continue }
    parts = streams.map(stream => share(stream, stream.from, "seen again"))
    name = capitalized(situation_name(stage, :pack(number)))
    events.push("{name} of {pack.size} formed from {listed(parts)}.")
  }

  events
}

fn share(stream: Stream, other_end: Situation, if_missing: Str) -> Text {
  match other_end {
    :pack(_) => "{stream.riders.size}"
    :missing => "{stream.riders.size} {if_missing}"
    :out => "{stream.riders.size} out"
  }
}
