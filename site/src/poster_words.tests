import ./helpers/races { race_of }
import ./story { tell }

test "the subtitle sums up the race, or names the rider who's followed" {
  story = tell(race_of(["Ann 0 130", "Bea 0 100", "Cy 0 131"]), 5000)
  expect subtitle(story, none)
    == "3 riders broke into as many as 2 packs. Bea led at B, alone by 0:30."
  expect subtitle(story, 2) == "The race of Cy"
}

test "the key gives the gap, and says if the front is magnified" {
  expect key(7, :even)
    == "Width is riders, and open road is time behind the leader. "
      + "A pack breaks at a gap over 7 s. Drawn by How the Pack Broke."
  expect key(0, :magnified)
    == "Width is riders, and open road is time behind the leader, magnified at the front. "
      + "A pack breaks at a gap over 0 s. Drawn by How the Pack Broke."
}
