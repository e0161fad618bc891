// The help that a player gets while aiming. It grows with each miss, so nobody stays stuck.
import ./aim { Aim }
import ./flight { Flight }
import ./shift { Shift }

const shortest_preview = 0.8
const misses_to_see_all = 5
const misses_remembered = 3

pub data Guide {
  // The flight that a throw would make now, and how many seconds of it are shown.
  flight: Flight,
  seconds: F64,

  // The latest misses with this lunch, oldest first.
  misses: List<Flight>,
}

pub fn Guide.new(shift: Shift, lunch: Int, aim: Aim) -> Guide {
  flight = Flight(shift.round, shift.round.orders[lunch], aim)
  misses = shift.misses(lunch).map(attempt => attempt.flight)
  share = if shift.round.is_lesson {
    1.0
  } else {
    F64(misses.size + 1) / F64(misses_to_see_all + 1)
  }

  seconds = min(max(flight.duration() * share, shortest_preview), flight.duration())
  Guide { flight, seconds, misses: misses[max(misses.size - misses_remembered, 0)..] }
}
