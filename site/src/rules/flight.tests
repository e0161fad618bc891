import ./contact { Event }
import ./resident { Resident }
import ./round { thrower }
import ./samples { order_for, round_of, skim }
import ./station { spot }

// Speeds are rounded, so that they can be compared with ones worked out by hand.
fn history(contacts: [Contact]) -> List<(Int, Event)> {
  contacts.map(contact => match contact.event {
    :passed(person, :too_fast(speed)) =>
      (contact.instant, :passed(person, :too_fast(speed.round_to(3))))
    else => (contact.instant, contact.event)
  })
}

const mina = order_for(:mina, -90.0, 8.0)
const odile = order_for(:odile, -45.0, 8.0)

test "a catch is one contact, and a lunch goes past anyone who didn't order it" {
  round = round_of([mina, odile])
  expect history(Flight(round, odile, skim).contacts) == [(113, :ended(:caught))]
  expect history(Flight(round, mina, skim).contacts)
    == [(113, :passed(:odile, :not_hers)), (244, :ended(:caught))]
}

test "contacts are listed as they happen, whatever order the residents are in" {
  frail = Order { ..order_for(:mina, -90.0, 7.0), lamp: spot(-70.0, 1.5) }
  flight = Flight(round_of([frail, odile], fixtures: [:tree(-135.0, 5.0, 1.0)]), frail, skim)
  expect history(flight.contacts) == [
    (113, :passed(:odile, :not_hers)),
    (184, :warmed),
    (244, :passed(:mina, :too_fast(7.5))),
    (387, :ended(:hit(:tree))),
  ]

  expect flight.contacts_by(1.12).is_empty()
  expect flight.contacts_by(2.44) == flight.contacts[..3]
  expect flight.contacts_by(flight.duration()) == flight.contacts
}

test "a cold lunch is refused, and is caught on its next lap once it's warm" {
  cold = Order { ..mina, lamp: spot(180.0, 1.5) }
  expect history(Flight(round_of([cold]), cold, skim).contacts) == [
    (244, :passed(:mina, :cold)), (504, :warmed), (1029, :passed(:you, :not_hers)),
    (1291, :ended(:caught)),
  ]
}

test "leaving the thrower's hands isn't a contact" {
  own = Order { dish: :soup, recipient: thrower, solution: skim, lamp: spot(180.0, 1.5) }
  expect history(Flight(round_of([own]), own, skim).contacts)
    == [(504, :warmed), (1029, :ended(:caught))]
}

test "a parcel that slows down enough while it's in her reach is simply caught" {
  // This toss comes within her reach at instant 50, at 4.16 m/s, and is under 3.95 m/s from
  // instant 60.
  high = Resident { person: :wen, bearing: 12.0, height: 2.5, catch_limit: 3.95 }
  order = Order { ..mina, recipient: high }
  flight = Flight(round_of([order]), order, Aim { angle: 0, speed: 60 })
  expect history(flight.contacts) == [(60, :ended(:caught))]
}
