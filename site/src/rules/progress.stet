// The best stars that the player has earned in each of the twelve rounds.
import json { Json }
import ./go { Stars }
import ./round { Round }

// Each round goes by its title. A shared round's stars are on the shelf instead.
pub data Progress { best: Map<Text, Stars> = Map() }
pub Progress is Json

pub fn Progress.stars(self, title: Str) -> Stars { @best.get(title) else 0 }

pub fn Progress.record(edit self, title: Str, earned: Stars) {
  claim @stars(title) == max(old @stars(title), earned)
  claim every other: Text {
    if other != title { @stars(other) == old @stars(other) }
  }

  @best[title] = max(@stars(title), earned)
}

pub fn Progress.total(self, rounds: [Round]) -> Int {
  rounds.sum(round => Int(@stars(round.title)))
}

pub fn Progress.first_without_stars(self, rounds: [Round]) -> Int? {
  rounds.find_where(round => @stars(round.title) == 0)
}
