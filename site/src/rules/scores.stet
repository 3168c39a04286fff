// The most stars that the player has earned with each traveler.
import json { Json }
import ./travelers { Traveler }

pub data Scores { stars: Map<Text, Int> = Map() }
Scores is Json

pub fn Scores.best(self, traveler: Traveler) -> Int { @stars.get(traveler.name) else 0 }

pub fn Scores.keep_best(edit self, traveler: Traveler, stars: Int) {
  claim @best(traveler) == max(stars, old @best(traveler))
  claim every other: Traveler { other == traveler or @best(other) == (old self).best(other) }

  @stars[traveler.name] = max(stars, @best(traveler))
}

// The first traveler who hasn't boarded yet, or else the last.
pub fn Scores.next_in_line(self) -> Traveler {
  Traveler.all.first_where(traveler => @best(traveler) == 0) else :edna
}
