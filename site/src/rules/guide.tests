import ./rounds { rounds }
import ./samples { fumble, order_for, round_of, skim }

fn after_misses(count: Int) -> Go {
  var go = Go(round_of([order_for(:mina, -90.0, 8.0), order_for(:wen, 90.0, 8.0)]))
  for miss in 0..count {
    _ = go.throw(0, fumble.nudged(-miss, 0))
    go.land()
  }

  go
}

test "the preview grows by equal steps with each miss, up to the whole flight" {
  // This flight lasts 2.44 s, so each step is a fifth of 1.64 s.
  shown = [0, 1, 2, 5, 9].map(misses => Guide(after_misses(misses), 0, skim).seconds.round_to(6))
  expect shown == [0.8, 1.128, 1.456, 2.44, 2.44]
}

test "the first preview of a long flight is a sixth of it" {
  // Wen is three quarters of a turn away, and (270 - 6.42) / 34.377 is 7.667.
  expect Guide(after_misses(0), 1, skim).seconds.is_near(7.67 / 6.0, 1e-9)
}

test "the last three misses are kept, and only for the lunch that they were with" {
  expect Guide(after_misses(5), 0, skim).misses.map(flight => flight.aim.angle) == [88, 87, 86]
  expect Guide(after_misses(5), 1, skim).misses.is_empty()
}

test "the first miss lengthens the preview of even a short flight" {
  // The skim reaches Odile after 1.13 s.
  var go = Go(round_of([order_for(:odile, -45.0, 8.0)]))
  expect Guide(go, 0, skim).seconds == 0.8
  _ = go.throw(0, fumble)
  go.land()
  expect Guide(go, 0, skim).seconds > 0.8
}

type RoundIndex = Int where 0 <= it < 12

test "each miss shows more of any flight, and five show all of it" (index: RoundIndex, aim: Aim) {
  for lunch in 0..rounds[index].orders.size {
    var go = Go(rounds[index]), shown = 0.0
    for misses in 0..=6 {
      guide = Guide(go, lunch, aim)
      whole = guide.flight.duration()
      expect guide.seconds == whole or (misses < 5 and shown < guide.seconds < whole)
      expect guide.seconds >= shown
      shown = guide.seconds
      expect go.throw(lunch, fumble)
      go.land()
    }
  }
}
