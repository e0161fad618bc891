import ./samples { fumble, order_for, round_of, skim }

const two_lunches = round_of([order_for(:mina, -90.0, 8.0), order_for(:odile, -45.0, 8.0)])

fn play(edit shift: Shift, lunch: Int, aim: Aim) {
  _ = shift.throw(lunch, aim)
  shift.land()
}

test "a lunch is delivered when its catch lands, and can't be thrown again" {
  var shift = Shift(two_lunches)
  expect shift.throw(0, skim)
  expect not shift.is_delivered(0)
  expect not shift.throw(1, skim)
  shift.land()
  shift.land()
  expect shift.is_delivered(0) and not shift.is_delivered(1)
  expect not shift.throw(0, skim)
  expect shift.landed.size == 1 and shift.next_lunch() == 1
}

test "a lunch that's missed can be thrown again" {
  var shift = Shift(two_lunches)
  play(edit shift, 1, fumble)
  expect shift.misses(1).size == 1 and shift.misses(0).is_empty()
  play(edit shift, 1, skim)
  expect shift.is_delivered(1) and shift.misses(1).size == 1 and shift.next_lunch() == 0
}

fn stars_after(throws: Int) -> Stars {
  var shift = Shift(two_lunches)
  for _ in 2..throws { play(edit shift, 0, fumble) }
  for lunch in 0..2 { play(edit shift, lunch, skim) }
  shift.stars()
}

expect Shift(two_lunches).stars() == 0
expect [2, 6, 7, 12, 13].map(stars_after) == [3, 3, 2, 2, 1]

type Lunch = Int where -1 <= it <= 2
type Step = throw_well(Lunch) | throw_badly(Lunch) | land

test "however throws and landings are mixed, each lunch is caught at most once" (
  steps: List<Step>,
) {
  var shift = Shift(two_lunches)
  for step in steps {
    match step {
      :throw_well(lunch) => _ = shift.throw(lunch, skim)
      :throw_badly(lunch) => _ = shift.throw(lunch, fumble)
      :land => shift.land()
    }
  }

  catches = shift.landed.filter(attempt => attempt.flight.is_caught())
  fed = catches.map(attempt => attempt.flight.course.order.recipient.person)
  expect Set.of(fed).size == fed.size
  expect shift.is_complete() == (fed.size == 2)
}
