import ./helpers/races { Sightings, model_flag, patchy_story, race_of }
import ./story { tell }
import ./words { headline }

test "each split and merge adds up, and a retirement is told once" {
  race = race_of([
    "Ann 0 100 200", "Bea 0 130 200", "Cy 0 130 200", "Dee 0 - 200", "Eve 0 DNF -", "Fay - - -",
  ])
  story = tell(race, 5000)
  expect events_at(story, 0) == ["No time here for Fay."]
  expect events_at(story, 1) == [
    "The peloton of 5 split into 1, 2, 1 missing and 1 out.",
    "No time here for Dee and Fay.",
    "Eve left the race.",
  ]
  expect events_at(story, 2)
    == ["The peloton of 4 formed from 1, 2 and 1 seen again.", "No time here for Fay."]
}

test "a pack that only loses a rider to a missed time hasn't split" {
  story = tell(race_of(["Ann 0 100", "Bea 0 100", "Cy 0 -"]), 5000)
  expect events_at(story, 1)[0] == "The peloton of 3 became 2 and 1 missing."
}

test "an entry begins with the missing leaders exactly when none was timed" (
  riders: List<Sightings>,
) {
  story = patchy_story(riders)
  for at, stage in story.stages {
    events = events_at(story, at)
    before = model_flag(story, at) else {
      expect not events.any(event => event.contains(" no time at "))
      continue
    }

    missing = story.stages[before].packs[0].filter(rider => stage.situations[rider] == :missing)
    (from, to) = (story.race.checkpoints[before].name, story.race.checkpoints[at].name)
    verb = if missing.size > 1 { "have" } else { "has" }
    expect events[0] == "{names(story, missing)} led at {from}, but {verb} no time at {to}."
  }
}

test "the headline ends as the last entry begins, if that's flagged" (riders: List<Sightings>) {
  story = patchy_story(riders)
  if model_flag(story, 3) is none {
    expect not headline(story).contains(" no time at ")
  } else {
    expect headline(story).ends_with(". {events_at(story, 3)[0]}")
  }
}
