// A round that's fit to be shared, and the text that carries it in a link.
import codec
import crc
import json
import ./draft { Draft }
import ./flight { Flight, is_caught_alike }
import ./go { Go }
import ./round { Order, Round }

// Only a challenge can go in a link or among the shared rounds.
pub type Challenge { pub readonly draft: Draft }
  // It has no faults, and each of its throws delivers its lunch.
  claim @draft.is_ready()

pub fn Challenge.of(take draft: Draft) -> Challenge? {
  claim (result is not none) == draft.is_ready()
  claim if result is some(challenge) { challenge.draft == draft }

  if draft.is_ready() { Challenge { draft } } else { none }
}

pub fn Challenge.round(self) -> Round { @draft.design.shared_round(@draft.throws) }

// What goes after the link's "#", which a browser sends to no server.
pub fn Challenge.fragment(self) -> Text { seal(json.encode(@draft)) }

pub fn Challenge.from_fragment(fragment: Str) -> Challenge? {
  Challenge.of(try json.try_decode<Draft>(try unseal(fragment)))
}

// A link opens as the very challenge that it was written from.
pub proof fn link_reads_back(challenge: Challenge) {
  claim identical(Challenge.from_fragment(challenge.fragment()), some(challenge))
}

// The friend's round is the one that the maker tried, but for its hints and its words.
pub proof fn is_as_tried(challenge: Challenge) {
  spec shared = challenge.round()
  spec tried = challenge.draft.design.trial()
  claim shared.title == tried.title and identical(shared.fixtures, tried.fixtures)
  claim shared.orders.size == tried.orders.size
  claim every lunch in 0..shared.orders.size {
    identical(Order { ..shared.orders[lunch], solution: none }, tried.orders[lunch])
  }
}

// In the friend's round, each lunch has a hint, and that throw delivers it.
pub proof fn hint_delivers(challenge: Challenge, lunch: Int) {
  spec round = challenge.round()

  require 0 <= lunch < round.orders.size

  claim is_solved(round, lunch)

  is_as_tried(challenge)
  spec tried = challenge.draft.design.trial()
  prove challenge.draft.is_ticked(lunch)
  if challenge.draft.throws[lunch] is some(aim) {
    prove round.orders[lunch].solution == aim
    prove identical(round.solids(), tried.solids())
    is_caught_alike(
      Flight(round, round.orders[lunch], aim),
      Flight(tried, tried.orders[lunch], aim),
    )
  }
}

spec fn is_solved(round: Round, lunch: Int) -> Bool {
  round.orders[lunch].solution is some(aim) and Flight(round, round.orders[lunch], aim).is_caught()
}

// So the round can be finished, by making those throws in turn. The page has no need to call this.
pub fn Challenge.follow_hints(self) -> Go {
  claim result.is_complete() and identical(result.round, @round())

  round = @round()
  var go = Go(round)
  for lunch, order in round.orders {
    invariant identical(go.round, round) and go.in_air is none
    invariant every earlier in 0..lunch { go.is_delivered(earlier) }

    proof hint_delivers(self, lunch)
    if order.solution is some(aim) and go.throw(lunch, aim) { go.land() }
  }

  go
}

const prefix = "round="

// Without the checksum, a changed letter could make another round that's just as sound.
pub fn seal(text: Str) -> Text {
  var bytes = List<u8>()
  bytes.put_be32(crc.crc32(0, text))
  bytes.extend(text)
  prefix + codec.base64_url(bytes)
}

fn unseal(fragment: Str) -> Text? {
  bytes = try codec.from_base64_exact(try fragment.strip_prefix(prefix), codec.base64_url_safe)
  checksum = try bytes.be32(0)
  if checksum != crc.crc32(0, bytes[4..]) { return none }
  try bytes[4..].utf8()
}
