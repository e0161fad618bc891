import ./fixture { Fixture }
import ./samples { fumble, order_for, round_of, skim }
import ./station { spot }

fn finish(order: Order, aim: Aim, fixtures: List<Fixture> = []) -> (Instant, Ending) {
  Course(round_of([order], fixtures: fixtures), order, aim).finish()
}

const mina = order_for(:mina, -90.0, 8.0)

test "a parcel is caught at the first instant that it's within reach" {
  // Her reach covers 6.42 degrees of its circle, and (90 - 6.42) / 34.377 is 2.431.
  expect finish(mina, skim) == (244, :caught)
}

test "a parcel that's too fast goes round until the flight is called off" {
  expect finish(order_for(:mina, -90.0, 7.4), skim) == (2000, :adrift)
}

test "each kind of obstacle stops a parcel" {
  expect finish(mina, fumble).1 == :hit(:floor)
  expect finish(mina, Aim { angle: -45, speed: 106 }).1 == :hit(:hub)

  // The trunk and the parcel together cover 2.29 degrees, and (45 - 2.29) / 34.377 is 1.242.
  expect finish(mina, skim, fixtures: [:tree(-45.0, 5.0, 1.5)]) == (125, :hit(:tree))
  expect finish(mina, skim, fixtures: [:spoke(-45.0, 3.0, 6.0)]).1 == :hit(:spoke)
  expect finish(mina, skim, fixtures: [:tower(-45.0, 5.0)]).1 == :hit(:tower)
}

test "a parcel passes through a spoke's gap" {
  expect finish(mina, skim, fixtures: [:spoke(-45.0, 0.5, 3.0)]) == (244, :caught)
}

test "the thrower's own lunch comes back after a whole turn, if it has been through the lamp" {
  own = Order { dish: :soup, recipient: thrower, solution: skim, lamp: spot(180.0, 1.5) }
  expect finish(own, skim) == (1029, :caught)
  expect finish(Order { ..own, lamp: spot(180.0, 3.1) }, skim) == (2000, :adrift)
  expect finish(own, Aim { angle: 0, speed: 10 }).1 == :hit(:floor)
}

test "a lamp that's beyond her warms the lunch for its second lap" {
  expect finish(Order { ..mina, lamp: spot(180.0, 1.5) }, skim) == (1291, :caught)
}
