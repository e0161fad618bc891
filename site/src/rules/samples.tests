// Small rounds for the rules' tests, whose answers can be worked out by hand.
import ./aim { Aim }
import ./fixture { Fixture }
import ./resident { Person, Resident }
import ./round { Order, Round }

// This cancels the floor's speed, so the parcel hangs still while the station turns. Inside, it
// skims leftward at the height of everyone's hands, at 7.5 m/s or 34.377 degrees a second.
pub const skim = Aim { angle: -90, speed: 75 }

// This drops the parcel at the thrower's feet.
pub const fumble = Aim { angle: 90, speed: 10 }

pub fn order_for(person: Person, bearing: F64, catch_limit: F64) -> Order {
  Order { dish: :soup, recipient: Resident { person, bearing, catch_limit }, solution: skim }
}

pub fn round_of(orders: List<Order>, fixtures: List<Fixture> = []) -> Round {
  Round { title: "Sample", story: "", orders, fixtures }
}
