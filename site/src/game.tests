import ./rules/flight { Flight }
import ./rules/rounds { rounds }

test "no lunch is delivered by a throw that hasn't been aimed" {
  for round in rounds {
    for order in round.orders { expect not Flight(round, order, first_aim).is_caught() }
  }
}
