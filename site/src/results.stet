// The stars and ticks that the page shows. A throw's result is saved as the parcel leaves the
// player's hands, so while it's in the air, these stay as they were and don't give the landing
// away.
import ./game
import ./rules/design { Design }
import ./rules/go { Stars }
import ./rules/progress { Progress }
import ./rules/rounds { rounds }
import ./rules/shelf { Shelf }
import ./saving
import ./shelving
import ./workshop

data Results { progress: Progress, shelf: Shelf, ticks: List<Bool> }

var before_throw: Results? = none
live held: Results? = if game.is_in_air { @before_throw } else { none }

// A throw calls this just before it's saved.
pub fn hold_back() {
  @before_throw = Results {
    progress: saving.progress,
    shelf: shelving.listed,
    ticks: workshop.ticks,
  }
}

pub live progress = @held?.progress else saving.progress
pub live total_stars = @progress.total(rounds)
pub live ticks = @held?.ticks else workshop.ticks

pub fn is_ticked(lunch: Int) -> Bool { @ticks.get(lunch) == true }

pub fn shared_stars(design: Design) -> Stars {
  @held?.shelf.stars(design) else shelving.listed.stars(design)
}
