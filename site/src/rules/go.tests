import ./samples { fumble, order_for, round_of, skim }

const two_lunches = round_of([order_for(:mina, -90.0, 8.0), order_for(:odile, -45.0, 8.0)])

fn play(edit go: Go, lunch: Int, aim: Aim) {
  _ = go.throw(lunch, aim)
  go.land()
}

test "a lunch is delivered when its catch lands, and can't be thrown again" {
  var go = Go(two_lunches)
  expect go.throw(0, skim)
  expect not go.is_delivered(0)
  expect not go.throw(1, skim)
  go.land()
  go.land()
  expect go.is_delivered(0) and not go.is_delivered(1)
  expect not go.throw(0, skim)
  expect go.landed.size == 1 and go.next_lunch() == 1
}

test "a lunch that's missed can be thrown again" {
  var go = Go(two_lunches)
  play(edit go, 1, fumble)
  expect go.misses(1).size == 1 and go.misses(0).is_empty()
  play(edit go, 1, skim)
  expect go.is_delivered(1) and go.misses(1).size == 1 and go.next_lunch() == 0
}

fn stars_after(throws: Int) -> Stars {
  var go = Go(two_lunches)
  for _ in 2..throws { play(edit go, 0, fumble) }
  for lunch in 0..2 { play(edit go, lunch, skim) }
  go.stars()
}

expect Go(two_lunches).stars() == 0
expect [2, 6, 7, 12, 13].map(stars_after) == [3, 3, 2, 2, 1]

type Lunch = Int where -1 <= it <= 2
type Step = throw_well(Lunch) | throw_badly(Lunch) | land

test "however throws and landings are mixed, each lunch is caught at most once" (
  steps: List<Step>,
) {
  var go = Go(two_lunches)
  for step in steps {
    match step {
      :throw_well(lunch) => _ = go.throw(lunch, skim)
      :throw_badly(lunch) => _ = go.throw(lunch, fumble)
      :land => go.land()
    }
  }

  catches = go.landed.filter(attempt => attempt.flight.is_caught())
  fed = catches.map(attempt => attempt.flight.course.order.recipient.person)
  expect Set.of(fed).size == fed.size
  expect go.is_complete() == (fed.size == 2)
}
