// The lines that a poster has above and below its picture.
import ./chart { Spacing }
import ./story { Story }
import ./words { headline }

pub fn subtitle(story: Story, followed: Size?) -> Text {
  rider = followed else return headline(story)
  "The race of {story.race.riders[rider].name}"
}

pub fn key(gap_seconds: Int, spacing: Spacing) -> Text {
  magnified = if spacing == :magnified { ", magnified at the front" } else { "" }
  "Width is riders, and open road is time behind the leader{magnified}. "
    + "A pack breaks at a gap over {gap_seconds} s. Drawn by How the Pack Broke."
}

// The second line of the key has each of these, and then its meaning.
pub table Sign | meaning: Str {
  ring         | "Missing: no time at this checkpoint"
  cross        | "Out of the race: marked DNF or the like"
  dashes       | "Dashed line: riders who are missing or out at either end of it"
}
