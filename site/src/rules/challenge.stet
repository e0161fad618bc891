// A round that's fit to be shared, and the text that carries it in a link.
import codec
import crc
import json
import ./draft { Draft }
import ./round { Round }

// Only a challenge can go in a link or among the shared rounds.
pub type Challenge { pub readonly draft: Draft }
  // It has no faults, and each of its throws delivers its lunch.
  claim @draft.is_ready()

pub fn Challenge.of(take draft: Draft) -> Challenge? {
  claim (result is not none) == draft.is_ready()
  claim if result is some(challenge) { challenge.draft == draft }

  if draft.is_ready() { Challenge { draft } } else { none }
}

pub fn Challenge.round(self) -> Round { @draft.design.round(@draft.throws) }

// What goes after the link's "#", which a browser sends to no server.
pub fn Challenge.fragment(self) -> Text { seal(json.encode(@draft)) }

pub fn Challenge.from_fragment(fragment: Str) -> Challenge? {
  Challenge.of(try json.try_decode<Draft>(try unseal(fragment)))
}

const prefix = "round="

// Without the checksum, a changed letter could make another round that's just as sound.
pub fn seal(text: Str) -> Text {
  var bytes = List<u8>()
  bytes.put_be32(crc.crc32(0, text))
  bytes.extend(text)
  prefix + codec.base64_url(bytes)
}

fn unseal(fragment: Str) -> Text? {
  bytes = try codec.from_base64_exact(try fragment.strip_prefix(prefix), codec.base64_url_safe)
  checksum = try bytes.be32(0)
  if checksum != crc.crc32(0, bytes[4..]) { return none }
  try bytes[4..].utf8()
}
