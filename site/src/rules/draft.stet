// The round that the player is making, with the latest throw that delivered each of its lunches.
import json { Json }
import ./aim { Aim }
import ./design {
  Bearing, Design, Lamp, Lunch, Lunches, Neighbor, Spoke, Thing, Tree, has_different_owners,
  most_lunches, most_things,
}
import ./faults { faults_of }
import ./flight { Flight }
import ./resident { Person }
import ./round { Dish }

pub data Draft { design: Design, throws: List<Aim?> } where throws.size == design.lunches.size
pub Draft is Json

const usual_limit = 120

pub const first_draft = Draft {
  design: Design {
    title: "My round",
    lunches: [
      Lunch {
        dish: :soup,
        owner: :neighbor(Neighbor { person: :mina, bearing: 45, limit: usual_limit }),
      },
    ],
  },
  throws: [none],
}

pub fn Draft.is_delivered_by(self, lunch: Int, aim: Aim) -> Bool {
  round = @design.trial()
  order = round.orders.get(lunch) else return false
  Flight(round, order, aim).is_caught()
}

// Ticks aren't stored, so no change to the design can leave one behind.
pub fn Draft.is_ticked(self, lunch: Int) -> Bool {
  claim result
    == (0 <= lunch < @throws.size
      and @throws[lunch] is some(aim)
      and Flight(@design.trial(), @design.trial().orders[lunch], aim).ending == :caught)

  @throws.get(lunch) is some(some(aim)) and @is_delivered_by(lunch, aim)
}

pub fn Draft.is_ready(self) -> Bool {
  claim result
    == (faults_of(@design).is_empty() and every lunch in 0..@throws.size { @is_ticked(lunch) })

  for lunch in 0..@throws.size {
    if not @is_ticked(lunch) { return false }
  }

  faults_of(@design).is_empty()
}

// A miss is forgotten.
pub fn Draft.note_throw(edit self, lunch: Int, aim: Aim) {
  claim identical(@design, old @design)
  claim every each in 0..@throws.size {
    is_replaced = each == lunch and old @is_delivered_by(lunch, aim)
    @throws[each] == if is_replaced { some(aim) } else { old @throws[each] }
  }

  if @is_delivered_by(lunch, aim) { @throws[lunch] = aim }
}

// Something in a draft, with its position among the lunches or among the things.
pub type Piece = lunch(Int, Lunch) | thing(Int, Thing)

pub fn Draft.pieces(self) -> List<Piece> {
  List.filled_by(@design.lunches.size, i => Piece.lunch(i, @design.lunches[i]))
    + List.filled_by(@design.things.size, i => Piece.thing(i, @design.things[i]))
}

pub fn Piece.bearing(self) -> Bearing {
  match self {
    :lunch(_, Lunch { owner: :neighbor(her), .. }) => her.bearing
    :lunch(_, Lunch { owner: :you(lamp), .. }) => lamp.bearing
    :thing(_, :tree(tree)) => tree.bearing
    :thing(_, :spoke(spoke)) => spoke.bearing
  }
}

// Replaces what's at the piece's position. It does nothing if someone would then have two lunches.
pub fn Draft.put(edit self, piece: Piece) {
  claim @throws == old @throws

  match piece {
    :lunch(at, lunch) if 0 <= at < @design.lunches.size => {
      var lunches: List<Lunch> = @design.lunches
      lunches[at] = lunch
      if has_different_owners(lunches) { @design.lunches = lunches }
    }
    :thing(at, thing) if 0 <= at < @design.things.size => @design.things[at] = thing
    else => {}
  }
}

pub fn Draft.can_remove(self, piece: Piece) -> Bool {
  match piece {
    :lunch(at, _) => 0 <= at < @design.lunches.size and @design.lunches.size > 1
    :thing(at, _) => 0 <= at < @design.things.size
  }
}

pub fn Draft.remove(edit self, piece: Piece) {
  if not @can_remove(piece) { return }
  match piece {
    :lunch(at, _) => self = Draft {
      design: Design { ..@design, lunches: @design.lunches[..at] + @design.lunches[at + 1..] },
      throws: @throws[..at] + @throws[at + 1..],
    }
    :thing(at, _) => _ = @design.things.remove(at)
  }
}

pub fn Draft.has_lunch_for(self, person: Person) -> Bool {
  @design.lunches.any(lunch => lunch.person() == person)
}

pub fn Draft.can_add_lunch(self) -> Bool { @design.lunches.size < most_lunches }
pub fn Draft.can_add_thing(self) -> Bool { @design.things.size < most_things }

pub fn Draft.add_lunch(edit self) {
  if not @can_add_lunch() { return }
  person = Person.all.first_where(each => each != :you and not @has_lunch_for(each))
    else panic("there are more neighbors than lunches")
  her = Neighbor { person, bearing: @emptiest_place(), limit: usual_limit }
  lunch = Lunch { dish: Dish.all[@design.lunches.size], owner: :neighbor(her) }

  // allow(slow-guard): there are at most four owners to compare.
  lunches: Lunches = @design.lunches + [lunch]
  self = Draft { design: Design { ..@design, lunches }, throws: @throws + [none] }
}

pub fn Draft.add_tree(edit self) {
  @add_thing(:tree(Tree { bearing: @emptiest_place(), height: 28, radius: 14 }))
}

pub fn Draft.add_spoke(edit self) {
  @add_thing(:spoke(Spoke { bearing: @emptiest_place(), bottom: 30, top: 80 }))
}

fn Draft.add_thing(edit self, thing: Thing) {
  if @can_add_thing() { @design.things.push(thing) }
}

// The lunch with another owner. One neighbor takes over another's place, tower and limit.
pub fn Draft.handed_to(self, lunch: Lunch, person: Person) -> Lunch {
  if person == lunch.person() { return lunch }
  if person == :you {
    return Lunch { ..lunch, owner: :you(Lamp { bearing: -20, height: 80 }) }
  }

  her = match lunch.owner {
    :neighbor(before) => Neighbor { ..before, person }
    :you(_) => Neighbor { person, bearing: @emptiest_place(), limit: usual_limit }
  }

  Lunch { ..lunch, owner: :neighbor(her) }
}

// The place that's furthest round the ring from you and from every piece.
fn Draft.emptiest_place(self) -> Bearing {
  taken = @pieces().map(piece => Int(piece.bearing())) + [0]
  places = List.filled_by(360, step => bearing_of(step))
  places.max_by(place => taken.map(other => bearing_of(place - other).abs()).min() else 0)
    else panic("the ring has places")
}

// The place that's this many degrees round to the right.
pub fn bearing_of(degrees: Int) -> Bearing { 180 - (180 - degrees).floor_mod(360) }

expect [0, 180, 181, -180, -179, 360].map(degrees => Int(bearing_of(degrees)))
  == [0, 180, -179, 180, -179, 0]
