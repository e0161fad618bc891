import ./rules/course { Ending }
import ./rules/fixture { Fixture }
import ./rules/resident { Resident }
import ./rules/round { thrower }
import ./rules/samples { order_for, round_of, skim }
import ./rules/station { spot }

const mina = order_for(:mina, -90.0, 8.0)
const own = Order { dish: :soup, recipient: thrower, solution: skim, lamp: spot(-90.0, 1.5) }
const tree = Fixture.tree(-135.0, 5.0, 1.0)

fn skim_to(order: Order, fixtures: List<Fixture> = []) -> Flight {
  Flight(round_of([order], fixtures: fixtures), order, skim)
}

test "a miss says how far out of reach the parcel stayed" {
  // Her hands are 4 m above the parcel's circle, and she reaches 1.4 m.
  high = Order { ..mina, recipient: Resident { ..mina.recipient, height: 4.0 } }
  expect verdict(skim_to(high)) == ("It never came down.", "It was 2.6 m out of Mina's reach.")
}

test "a fast parcel is blamed on its speed, and not on where it ended" {
  expect verdict(skim_to(order_for(:mina, -90.0, 7.0), fixtures: [tree]))
    == ("Too fast!", "It passed Mina at 7.5 m/s, and Mina's limit is 7.0 m/s.")
}

test "a cold lunch says how far it was from the lamp" {
  expect verdict(skim_to(Order { ..own, lamp: spot(-90.0, 5.0) }, fixtures: [tree]))
    == ("It hit a tree.", "It missed the heat lamp by 2.0 m.")
}

test "leaving the thrower's hands doesn't count as coming near them" {
  // It's warm from 83.2 degrees round, where the chord back to the hands is 16.6 m.
  expect verdict(skim_to(own, fixtures: [tree])).1 == "It was 15.2 m out of your reach."
}

test "each contact has its own words" {
  cold = Order { ..mina, lamp: spot(180.0, 1.5) }
  flight = Flight(round_of([cold, order_for(:wen, -120.0, 8.0)]), cold, skim)
  expect flight.contacts.map(contact => event(flight, contact.event)) == [
    "Too cold for Mina",
    "Passed Wen, who didn't order it",
    "Warmed by the lamp",
    "Passed you, who didn't order it",
    "Caught by Mina, at 7.5 m/s",
  ]
}

test "of two passes that are too fast, the verdict gives the slower" {
  // It drifts at 0.3 m/s, so after t seconds its speed squared is 7.8² + 0.36 × (0.3 t)².
  frail = order_for(:mina, -90.0, 7.0)
  flight = Flight(round_of([frail]), frail, Aim { angle: -90, speed: 78 })
  expect flight.contacts.map(contact => event(flight, contact.event)) == [
    "Too fast for Mina, at 7.9 m/s",
    "Passed you, who didn't order it",
    "Too fast for Mina, at 8.2 m/s",
    "Hit the floor",
  ]

  expect verdict(flight).1 == "It passed Mina at 7.9 m/s, and Mina's limit is 7.0 m/s."
}

test "each way of missing has its own words" {
  endings: List<Ending> = [
    :hit(:floor), :hit(:hub), :hit(:tree), :hit(:spoke), :hit(:tower), :adrift,
  ]
  expect endings.map(ending => event(skim_to(mina), :ended(ending))) == [
    "Hit the floor",
    "Hit the hub",
    "Hit a tree",
    "Hit a spoke",
    "Hit the tower",
    "Still adrift, and fetched back",
  ]
}

test "a parcel that crashes just as it comes within reach is neither caught nor a pass" {
  // The trunk stops it at (86 - 2.29) / 34.377 s, in the same hundredth of a second as her reach.
  flight = skim_to(mina, fixtures: [:tree(-86.0, 5.0, 1.0)])
  expect flight.end == skim_to(mina).end
  expect flight.contacts.map(contact => event(flight, contact.event)) == ["Hit a tree"]
  expect verdict(flight) == ("It hit a tree.", "It was only just coming within reach.")
}
