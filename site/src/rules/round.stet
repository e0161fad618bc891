// What a round asks of the player, and what stands in the way.
import json { Json }
import ./aim { Aim }
import ./design { Design }
import ./fixture { Fixture, Obstacle, Solid, hub }
import ./resident { Resident }
import ./station { floor_radius }
import ./vector { Vector }

pub const parcel_radius = 0.3

// A parcel is warmed once its middle comes this near to a heat lamp's.
pub const lamp_radius = 1.5

pub table Dish | title: Str {
  soup         | "Miso soup"
  sandwich     | "Sandwich"
  salad        | "Salad"
  pizza        | "Pizza"
  croissant    | "Croissant"
  fish         | "Fish pie"
}

pub Dish is Json

// One lunch, and the only person who'll take it.
pub data Order {
  dish: Dish,
  recipient: Resident,

  // A throw that delivers it. Hints come from this. A draft that's being tried has none.
  solution: Aim?,

  // A cold lunch has to fly through this heat lamp first. The thrower's own lunch always has one,
  // which is what sends it round a loop.
  lamp: Vector? = none,
}

// Where a round comes from, which decides where its go and its stars are kept.
pub type Origin = twelve | draft | shared(Design)

pub data Round {
  origin: Origin = :twelve,
  title: Text,
  story: Text,
  orders: List<Order>,
  fixtures: List<Fixture> = [],

  // Round 1 and every trial show the whole flight while it's aimed, without waiting for misses.
  previews_whole_flight: Bool = false,
}

// Everyone throws from the same place, on the floor at the bottom of the inside view.
pub const thrower = Resident { person: :you, bearing: 0.0, catch_limit: 11.0 }

// Everyone who's on the ring. The thrower is there even in a round that has no lunch for them.
pub fn Round.residents(self) -> List<Resident> {
  claim any resident in result { resident.person == :you }
  claim every order in @orders {
    any resident in result { identical(resident, order.recipient) }
  }

  claim every resident in result {
    identical(resident, thrower) or any order in @orders { identical(resident, order.recipient) }
  }

  recipients = @orders.map(order => order.recipient)
  if recipients.any(each => each.person == :you) { recipients } else { recipients + [thrower] }
}

pub fn Round.solids(self) -> List<Solid> {
  // A parcel can hit the hub and every part of every fixture, and nothing that isn't there.
  claim any solid in result { identical(solid, hub) }
  claim every fixture in @fixtures {
    every part in fixture.solids() {
      any solid in result { identical(solid, part) }
    }
  }

  claim every solid in result {
    identical(solid, hub) or any fixture in @fixtures {
      any part in fixture.solids() { identical(solid, part) }
    }
  }

  @fixtures.flat_map(fixture => fixture.solids()) + [hub]
}

// What a parcel at this place in the station is touching, if anything.
pub fn obstacle_at(solids: [Solid], place: Vector) -> Obstacle? {
  claim (result is none)
    == (place.length() < floor_radius - parcel_radius
      and every solid in solids { solid.clearance(place) > parcel_radius })

  if not (place.length() < floor_radius - parcel_radius) { return :floor }
  solids.first_where(solid => not (solid.clearance(place) > parcel_radius))?.obstacle
}
