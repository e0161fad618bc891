// The help that a player gets while aiming. It grows with each miss, so nobody stays stuck.
import ./aim { Aim }
import ./flight { Flight }
import ./go { Go }

const first_share = 1.0 / 6.0
const shortest_preview = 0.8
const misses_to_see_all = 5
const misses_remembered = 3

pub data Guide {
  // The flight that a throw would make now, and how many seconds of it are shown.
  flight: Flight,
  seconds: F64,

  // The latest misses with this lunch, oldest first.
  misses: List<Flight>,
}

pub fn Guide.new(go: Go, lunch: Int, aim: Aim) -> Guide {
  flight = Flight(go.round, go.round.orders[lunch], aim)
  misses = go.misses(lunch).map(attempt => attempt.flight)
  whole = flight.duration()
  seconds = if go.round.previews_whole_flight { whole } else { preview_seconds(whole, misses.size) }
  Guide { flight, seconds, misses: misses[max(misses.size - misses_remembered, 0)..] }
}

// Each miss adds an equal part of what the first preview left out.
fn preview_seconds(whole: F64, misses: Int) -> F64 {
  first = max(whole * first_share, shortest_preview)
  if first >= whole or misses >= misses_to_see_all { return whole }
  first + (whole - first) * F64(misses) / F64(misses_to_see_all)
}
