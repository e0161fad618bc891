// Remembers which round this tab is in, so that a reload can come back to it.
import json
import ./rules/design { Design }
import ./rules/go { Go }
import ./rules/round { Round }
import ./rules/rounds { index_of }
import ./saving
import ./shelving
import ./workshop

const round_key = "round"
const draft_name = "draft"

// Only one of the twelve goes by its title, since a homemade round may have any.
pub fn remember(round: Round) {
  name: Text = match round.origin {
    :twelve => round.title
    :draft => draft_name
    :shared(design) => json.encode(design)
  }

  _ = Storage.set(:session, round_key, name)
}

// The go that the page opens with. It's worked out once, since that flies all of its throws.
pub var opening_go = go_before_reload() else saving.resume_first_without_stars()

// The go at the round that this tab was in, if that's the draft, or has a throw and is unfinished.
fn go_before_reload() -> Go? {
  name = try Storage.get(:session, round_key)
  if name == draft_name { return Go(workshop.round) }
  go = if index_of(name) is some(index) {
    saving.resume(index)
  } else {
    try shelving.listed.resume(try json.try_decode<Design>(name))
  }

  if go.landed.is_empty() { none } else { go }
}
