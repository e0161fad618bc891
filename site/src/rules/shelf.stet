// The shared rounds that a browser keeps. Each has its stars and its go with it, so they're apart
// from the twelve's, and they go when it does.
import json { Json }
import ./aim { Aim }
import ./challenge { Challenge }
import ./design { Design }
import ./go { Go, Stars }
import ./goes { Throw, go_from, remains_of }

// `throws` are those of the round's unfinished go.
pub data Kept { hints: List<Aim?>, stars: Stars = 0, throws: List<Throw> = [] }
pub Kept is Json { throws as "go" }

// A round is known by its whole design, and not by its title or its maker's throws.
pub type Shelf {
  pub readonly rounds: Map<Design, Kept> = Map(),

  // The version that was last shared from the draft, which may since have been removed.
  pub readonly last_shared: Design? = none,
}
  // Only playing or removing a round can cost it anything, and those two touch no other.
  claim every method except [keep, remove] { costs_nothing(old self, self) }

pub Shelf is Json { is_saved = true }

pub fn Shelf.new() -> Shelf { Shelf {} }

// Every round that had stars or a throw is still there, just as it was.
spec fn costs_nothing(before: Shelf, after: Shelf) -> Bool {
  every design, kept in before.rounds {
    if kept.stars > 0 or kept.throws.size > 0 { after.rounds.get(design) == kept }
  }
}

pub fn Shelf.add(edit self, challenge: Challenge) {
  spec design = challenge.draft.design
  claim @last_shared == old @last_shared
  claim if old @rounds.has(design) {
    identical(self, old self)
  } else {
    @rounds.get(design) == Kept { hints: challenge.draft.throws, stars: 0, throws: [] }
  }

  claim every other: Design {
    if other != design { @rounds.get(other) == old @rounds.get(other) }
  }

  if @rounds.has(challenge.draft.design) { return }
  @rounds[challenge.draft.design] = Kept { hints: challenge.draft.throws }
}

pub fn Shelf.remove(edit self, design: Design) {
  claim not @rounds.has(design)
  claim @last_shared == old @last_shared
  claim every other: Design {
    if other != design { @rounds.get(other) == old @rounds.get(other) }
  }

  @rounds.retain((each, _) => each != design)
}

// Adds the draft's round, and returns true if that replaces the version that was last shared.
pub fn Shelf.share(edit self, challenge: Challenge) -> Bool {
  spec shared = challenge.draft.design
  spec last = old @last_shared
  spec before = old @rounds.keys()
  claim @last_shared == shared
  claim result
    == (last is some(version)
      and version != shared
      and version.title == shared.title
      and old @rounds.get(version) is some(kept)
      and kept.stars == 0
      and kept.throws.size == 0)

  // The round is listed exactly once. It starts afresh, unless it was already there.
  claim @rounds.keys().count(each => each == shared) == 1
  claim @rounds.get(shared)
    == ((old @rounds.get(shared)) else Kept { hints: challenge.draft.throws, stars: 0, throws: [] })

  // No round is lost or changed, but for an unplayed version that's replaced.
  claim every other: Design {
    if result and last == other {
      not @rounds.has(other)
    } else if other != shared {
      @rounds.get(other) == old @rounds.get(other)
    }
  }

  claim @rounds.keys() == match (result, old @rounds.has(shared)) {
    (true, false) => before.map(each => if last == each { shared } else { each })
    (true, true) => before.filter(each => last != each)
    (false, false) => before + [shared]
    (false, true) => before
  }

  design = challenge.draft.design
  earlier = @last_shared else design
  is_unplayed = @rounds.get(earlier) is some(kept) and kept.stars == 0 and kept.throws.is_empty()
  is_replacing = earlier != design and earlier.title == design.title and is_unplayed
  is_new = not @rounds.has(design)
  @add(challenge)
  prove @rounds.keys() == if is_new { before + [shared] } else { before }
  if is_replacing {
    // A new round is last, so swap_remove moves it into the earlier version's place.
    if is_new { @rounds.swap_remove(earlier) } else { @remove(earlier) }
  }

  @last_shared = design
  is_replacing
}

pub fn Shelf.stars(self, design: Design) -> Stars { @rounds.get(design)?.stars else 0 }

// A round that has been removed isn't brought back.
pub fn Shelf.keep(edit self, go: Go) {
  claim @last_shared == old @last_shared
  claim every design: Design {
    if go.round.origin == :shared(design) and old @rounds.has(design) {
      @stars(design) == max(old @stars(design), go.settled().stars())
        and @rounds.get(design)?.hints == old @rounds.get(design)?.hints
    } else {
      @rounds.get(design) == old @rounds.get(design)
    }
  }

  :shared(design) = go.round.origin else return
  if edit @rounds.get(design) is some(kept) {
    match remains_of(go) {
      :unfinished(throws) => kept.throws = throws
      :finished(stars) => {
        kept.stars = max(kept.stars, stars)
        kept.throws = []
      }
    }
  }
}

pub fn Shelf.resume(self, design: Design) -> Go? {
  kept = try @rounds.get(design)
  go_from(design.shared_round(kept.hints), kept.throws)
}

// Coming back to a shared round finds the very go that was left, as it does for one of the twelve.
pub proof fn comes_back(shelf: Shelf, design: Design, go: Go) {
  require shelf.rounds.get(design) is some(kept)
    and identical(go.round, design.shared_round(kept.hints))

  spec left = if go.settled().is_complete() { Go(go.round) } else { go.settled() }
  claim identical(after_keeping(shelf, go).resume(design), some(left))
}

fn after_keeping(take shelf: Shelf, go: Go) -> Shelf {
  shelf.keep(go)
  shelf
}

data UnreadKept { hints: List<Aim?>, stars: Stars, throws: json.RawJson }
UnreadKept is Json { throws as "go" }

data UnreadShelf { rounds: List<(json.RawJson, json.RawJson)>, last_shared: json.RawJson? = none }
UnreadShelf is Json

// Reads each round and each go by itself, so that one that's damaged costs nothing else.
pub fn read_shelf(text: Str) -> Shelf? {
  unread = try json.try_decode<UnreadShelf>(text)
  var shelf = Shelf {}
  if unread.last_shared is some(raw) { shelf.last_shared = json.try_decode<Design>(raw.text()) }
  for (raw_design, raw_kept) in unread.rounds {
    design = json.try_decode<Design>(raw_design.text()) else continue
    kept = json.try_decode<UnreadKept>(raw_kept.text()) else continue
    throws = json.try_decode<List<Throw>>(kept.throws.text()) else []
    shelf.rounds[design] = Kept { hints: kept.hints, stars: kept.stars, throws }
  }

  shelf
}
