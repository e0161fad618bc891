// Throws and small rounds for the tests, whose answers can be worked out by hand.
import ./aim { Aim }
import ./design { Design, Lamp, Lunch, Neighbor, Spoke, TowerHeight, Tree }
import ./fixture { Fixture }
import ./resident { Person, Resident }
import ./round { Order, Round }

// This cancels the floor's speed, so the parcel hangs still while the station turns. Inside, it
// skims leftward at the height of everyone's hands, at 7.5 m/s or 34.377 degrees a second.
pub const skim = Aim { angle: -90, speed: 75 }

// This drops the parcel at the thrower's feet.
pub const fumble = Aim { angle: 90, speed: 10 }

// This delivers Mina's soup, in round 1 and in a new draft.
pub const lob = Aim { angle: 15, speed: 99 }

// A new go starts with this aim, which delivers nothing.
pub const unaimed = Aim { angle: -42, speed: 84 }

// These are for round 12's salad. The first delivers it. The second passes Zora and you, is too
// fast for Odile, and hits the floor.
pub const soft_salad = Aim { angle: -90, speed: 61 }
pub const four_contacts = Aim { angle: -79, speed: 91 }

pub fn order_for(person: Person, bearing: F64, catch_limit: F64) -> Order {
  Order { dish: :soup, recipient: Resident { person, bearing, catch_limit }, solution: skim }
}

pub fn round_of(orders: List<Order>, fixtures: List<Fixture> = []) -> Round {
  Round { title: "Sample", story: "", orders, fixtures }
}

pub fn solution_of(order: Order) -> Aim { order.solution else panic("this lunch has no solution") }

pub fn soup_for(person: Person, bearing: Int, limit: Int = 120, tower: Int? = none) -> Lunch {
  height = tower.map(tenths => TowerHeight(tenths))
  Lunch { dish: :soup, owner: :neighbor(Neighbor { person, bearing, limit, tower: height }) }
}

pub fn own_pizza(bearing: Int, height: Int) -> Lunch {
  Lunch { dish: :pizza, owner: :you(Lamp { bearing, height }) }
}

pub const picnic = Design {
  title: "Zoë's picnic & pie #2",
  lunches: [
    Lunch { ..soup_for(:zora, 80, limit: 110, tower: 30), dish: :fish },
    own_pizza(-20, 80),
  ],
  things: [
    :spoke(Spoke { bearing: -120, bottom: 20, top: 70 }),
    :tree(Tree { bearing: 40, height: 20, radius: 10 }),
  ],
}

pub const picnic_throws: List<Aim?> = [
  Aim { angle: -20, speed: 115 },
  Aim { angle: -44, speed: 75 },
]

// A skim passes each of these twice, and none can catch it.
pub const queue = Design {
  title: "Queue",
  lunches: [
    soup_for(:mina, -30, limit: 20),
    soup_for(:odile, -60, limit: 20),
    soup_for(:priya, -90, limit: 20),
    soup_for(:wen, -120, limit: 20),
  ],
}
