// A round as its maker sets it out. Every figure is a whole number, so that a link can carry it
// exactly. Places are in degrees, and the rest are in tenths of a meter, or of a meter a second.
import json { Json }
import ./aim { Aim }
import ./fixture { Fixture }
import ./resident { Person, Resident }
import ./round { Dish, Order, Round, thrower }
import ./station { spot }

pub data Span { low: Int, high: Int }

pub const limits = Span { low: 20, high: 160 }
pub const tower_heights = Span { low: 20, high: 60 }
pub const lamp_heights = Span { low: 20, high: 100 }
pub const crown_heights = Span { low: 10, high: 40 }
pub const crown_radii = Span { low: 5, high: 20 }
pub const opening_heights = Span { low: 4, high: 110 }
pub const shortest_opening = 20
pub const most_lunches = 4
pub const most_things = 6

// It's positive to the right. The place overhead is 180, and never -180, so it has one spelling.
pub type Bearing = Int where -180 < it <= 180

pub type Limit = Int where limits.low <= it <= limits.high
pub type TowerHeight = Int where tower_heights.low <= it <= tower_heights.high
pub type LampHeight = Int where lamp_heights.low <= it <= lamp_heights.high
pub type CrownHeight = Int where crown_heights.low <= it <= crown_heights.high
pub type CrownRadius = Int where crown_radii.low <= it <= crown_radii.high
pub type OpeningHeight = Int where opening_heights.low <= it <= opening_heights.high

pub data Neighbor { person: Person, bearing: Bearing, limit: Limit, tower: TowerHeight? = none }
  where person != :you

pub data Lamp { bearing: Bearing, height: LampHeight }
pub type Owner = neighbor(Neighbor) | you(Lamp)
pub data Lunch { dish: Dish, owner: Owner }

pub data Tree { bearing: Bearing, height: CrownHeight, radius: CrownRadius }

pub data Spoke { bearing: Bearing, bottom: OpeningHeight, top: OpeningHeight }
  where top - bottom >= shortest_opening

pub type Thing = tree(Tree) | spoke(Spoke)

pub type Lunches = List<Lunch> where 1 <= it.size <= most_lunches and has_different_owners(it)
pub type Things = List<Thing> where it.size <= most_things

// A design may have faults while it's being made. faults.stet finds them.
pub data Design { title: Text, lunches: Lunches, things: Things = [] }
pub Design is Json

pub fn has_different_owners(lunches: [Lunch]) -> Bool {
  lunches.all(lunch => lunches.count(other => other.person() == lunch.person()) == 1)
}

pub fn Lunch.person(self) -> Person {
  match @owner {
    :neighbor(her) => her.person
    :you(_) => :you
  }
}

pub fn from_tenths(tenths: Int) -> F64 { F64(tenths) / 10.0 }

// The round as its maker tries it. It promises nothing, so even a design with faults has one.
pub fn Design.trial(self) -> Round {
  claim result.origin == :draft
  claim result.title == @title and result.orders.size == @lunches.size

  Round {
    origin: :draft,
    title: @title,
    story: "Deliver each lunch once, and then you can share it.",
    orders: @orders([]),
    fixtures: @fixtures(),
    previews_whole_flight: true,
  }
}

// The round as it's played once it's shared. `hints` has its maker's throw for each lunch.
pub fn Design.shared_round(self, hints: [Aim?]) -> Round {
  claim result.origin == :shared(self)
  claim result.title == @title and result.orders.size == @lunches.size

  Round {
    origin: :shared(self),
    title: @title,
    story: "A homemade round. Its maker has delivered every lunch, so it can be done.",
    orders: @orders(hints),
    fixtures: @fixtures(),
  }
}

fn Design.orders(self, solutions: [Aim?]) -> List<Order> {
  List.filled_by(@lunches.size, i => @lunches[i].order(solutions.get(i) else none))
}

fn Design.fixtures(self) -> List<Fixture> {
  @lunches.filter_map(lunch => lunch.tower()) + @things.map(thing => thing.fixture())
}

fn Lunch.order(self, solution: Aim?) -> Order {
  match @owner {
    :neighbor(her) => Order { dish: @dish, recipient: her.resident(), solution }
    :you(lamp) => Order {
      dish: @dish,
      recipient: thrower,
      solution,
      lamp: spot(F64(lamp.bearing), from_tenths(lamp.height)),
    }
  }
}

fn Neighbor.resident(self) -> Resident {
  Resident {
    person: @person,
    bearing: F64(@bearing),
    catch_limit: from_tenths(@limit),
    height: from_tenths(@tower else 0),
  }
}

fn Lunch.tower(self) -> Fixture? {
  :neighbor(her) = @owner else return none
  Fixture.tower(F64(her.bearing), from_tenths(try her.tower))
}

pub fn Thing.fixture(self) -> Fixture {
  match self {
    :tree(tree) => :tree(F64(tree.bearing), from_tenths(tree.height), from_tenths(tree.radius))
    :spoke(spoke) => :spoke(F64(spoke.bearing), from_tenths(spoke.bottom), from_tenths(spoke.top))
  }
}
