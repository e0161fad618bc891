import ./rounds { rounds }
import ./samples { fumble, solution_of }

type Lunch = Int where 0 <= it < 4
type Step = throw_well(Lunch) | throw_anyhow(Lunch, Aim) | land

const rush_hour = rounds[11]

test "a go comes back from its saved text as it was left, unless it's finished" (
  steps: List<Step>,
) {
  var go = Go(rush_hour), goes = Goes {}
  for step in steps {
    match step {
      :throw_well(lunch) => _ = go.throw(lunch, solution_of(rush_hour.orders[lunch]))
      :throw_anyhow(lunch, aim) => _ = go.throw(lunch, aim)
      :land => go.land()
    }

    goes.keep(go)
  }

  go.land()
  expect read_goes(json.encode(goes)) == goes
  expect goes.resume(rush_hour) == if go.is_complete() { Go(rush_hour) } else { go }
}

const miss = `{"lunch": 0, "aim": {"angle": 90, "speed": 10}}`
const soup = `{"lunch": 0, "aim": {"angle": 15, "speed": 99}}`
const salad = `{"lunch": 0, "aim": {"angle": -90, "speed": 61}}`

test "a go that can't be read or couldn't have been played starts afresh, and costs no other" {
  (index, damaged) = each(
    (11, `"nonsense"`),
    (11, `[{"lunch": 0, "aim": {"angle": 91, "speed": 10}}]`),
    (11, `[{"lunch": 4, "aim": {"angle": 90, "speed": 10}}]`),
    (11, `[{"lunch": -1, "aim": {"angle": 90, "speed": 10}}]`),
    (11, "[{salad}, {salad}]"),
    (0, "[{miss}, {soup}]"),
  )
  text = "\{\"throws\": \{\"{rounds[index].title}\": {damaged}, \"Go long\": [{miss}]}}"
  goes = read_goes(text) else panic("the text is JSON")
  expect goes.resume(rounds[index]) == Go(rounds[index])
  expect throws_of(goes.resume(rounds[7])) == [Throw { lunch: 0, aim: fumble }]
}

expect read_goes("nonsense") is none
