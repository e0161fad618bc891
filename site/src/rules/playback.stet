// The one clock that both views read while they show an attempt.
import ./contact { Contact }
import ./course { seconds_at, instants_a_second }
import ./go { Attempt }

pub type Playback {
  pub readonly attempt: Attempt,

  // How far the station had turned at the throw, in radians.
  pub readonly phase: F64,
  pub readonly seconds: F64,
  pub readonly is_playing: Bool,
}

pub fn Playback.new(take attempt: Attempt, phase: F64) -> Playback {
  Playback { attempt, phase, seconds: 0.0, is_playing: true }
}

pub fn Playback.is_over(self) -> Bool { @seconds >= @attempt.flight.duration() }

pub fn Playback.contacts(self) -> List<Contact> {
  claim identical(result, @attempt.flight.contacts_by(@seconds))
  claim if @is_over() { identical(result, @attempt.flight.contacts) }

  prove every contact in @attempt.flight.contacts { contact.instant <= @attempt.flight.end }
  @attempt.flight.contacts_by(@seconds)
}

// Returns the contacts that happen in this time.
pub fn Playback.advance(edit self, seconds: F64) -> List<Contact> {
  claim identical((old self).contacts() + result, @contacts())
  claim identical(@attempt, old @attempt) and identical(@phase, old @phase)
  claim if old @is_playing {
    identical(@seconds, min(old @seconds + seconds, @attempt.flight.duration()))
  } else {
    identical(self, old self)
  }

  if not @is_playing { return [] }
  earlier = @contacts().size
  @seconds = min(@seconds + seconds, @attempt.flight.duration())
  @is_playing = not @is_over()
  @contacts()[earlier..]
}

pub fn Playback.seek(edit self, instant: Int) {
  @seconds = seconds_at(instant.clamp(0, @attempt.flight.end))
  @is_playing = false
}

// Pauses or goes on. At the end, it starts over.
pub fn Playback.toggle(edit self) {
  if @is_over() { @seconds = 0.0 }
  @is_playing = not @is_playing
}

pub fn Playback.instant(self) -> Int {
  (@seconds * F64(instants_a_second)).round().to_int_clamped(0, @attempt.flight.end)
}
