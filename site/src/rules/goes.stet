// The unfinished goes that are kept between visits. Only the throws are saved, since the same
// figures always give the same flight.
import json { Json }
import ./aim { Aim }
import ./flight { Flight }
import ./go { Go, Stars }
import ./round { Round }

pub data Throw { lunch: Int, aim: Aim }
pub Throw is Json

// The throws of each round's go, oldest first, by the round's title.
pub data Goes { throws: Map<Text, List<Throw>> = Map() }
pub Goes is Json { is_saved = true }

pub fn Goes.keep(edit self, go: Go) {
  claim every other: Text {
    if other != go.round.title { @throws.get(other) == old @throws.get(other) }
  }

  match remains_of(go) {
    :unfinished(throws) => @throws[go.round.title] = throws
    :finished(_) => _ = @throws.swap_remove(go.round.title)
  }
}

// What there is to save of a go. One that's finished ends here, and leaves only its stars.
pub type Remains = unfinished(List<Throw>) | finished(Stars)

// A parcel that's in the air counts as landed.
pub fn remains_of(go: Go) -> Remains {
  settled = go.settled()
  if settled.is_complete() { :finished(settled.stars()) } else { :unfinished(throws_of(settled)) }
}

// A go that's missing, or that `keep` couldn't have saved, starts afresh.
pub fn Goes.resume(self, round: Round) -> Go {
  claim identical(result.round, round) and result.in_air is none
  claim result.landed.is_empty() or not result.is_complete()

  throws = @throws.get(round.title) else return Go(round)
  go_from(round, throws)
}

// The go that these throws make, or a new one if they finish it or couldn't have been made.
pub fn go_from(round: Round, throws: [Throw]) -> Go {
  go = throw_again(round, throws) else return Go(round)
  if go.is_complete() { Go(round) } else { go }
}

// Coming back to a round finds the very go that was left, with its last parcel landed, or a new one
// if that finished it.
pub proof fn comes_back(goes: Goes, go: Go) {
  spec found = after_keeping(goes, go).resume(go.round)
  claim identical(found, if go.settled().is_complete() { Go(go.round) } else { go.settled() })
}

fn after_keeping(take goes: Goes, go: Go) -> Goes {
  goes.keep(go)
  goes
}

fn throws_of(go: Go) -> List<Throw> {
  go.landed.map(attempt => Throw { lunch: attempt.lunch, aim: attempt.flight.aim })
}

fn throw_again(round: Round, throws: [Throw]) -> Go? {
  claim every left: Go {
    if identical(left.round, round) and left.in_air is none and throws_of(left) == throws {
      result is some(found) and identical(found, left)
    }
  }

  claim if result is some(found) { identical(found.round, round) and found.in_air is none }

  var go = Go(round)
  for done, throw in throws {
    invariant identical(go.round, round) and go.in_air is none
    invariant every left: Go {
      if identical(left.round, round) and throws_of(left) == throws {
        identical(go.landed[..], left.landed[..done])
      }
    }

    if not go.throw(throw.lunch, throw.aim) { return none }
    go.land()
  }

  go
}

data UnreadGoes { throws: Map<Text, json.RawJson> }
UnreadGoes is Json

// Reads each go by itself, so that one that's damaged costs no other.
pub fn read_goes(text: Str) -> Goes? {
  unread = try json.try_decode<UnreadGoes>(text)
  var goes = Goes {}
  for title, raw in unread.throws {
    if json.try_decode<List<Throw>>(raw.text()) is some(throws) { goes.throws[title] = throws }
  }

  goes
}
