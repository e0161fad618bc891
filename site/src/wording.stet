// Puts the rules' values into words.
import ./rules/aim { Aim }
import ./rules/contact { Event }
import ./rules/draft { Piece }
import ./rules/faults {
  Fault, longest_title, room_from_lamp, room_from_obstacles, room_from_people,
}
import ./rules/fixture { Fixture, Obstacle }
import ./rules/flight { Flight }
import ./rules/resident { Person }
import ./rules/round { Dish, Order }
import ./rules/shortfall { shortfall }

// A person's name in the middle of a sentence.
fn name(person: Person) -> Str {
  if person == :you { "you" } else { person.title }
}

// Speeds are rounded up, so one that's over a limit never reads as equal to it.
pub fn speed(meters_a_second: F64) -> Text {
  "{((meters_a_second * 10.0 - 1e-9).ceil() / 10.0).to_fixed(1)} m/s"
}

pub fn order_title(order: Order) -> Text { lunch_title(order.dish, order.recipient.person) }

fn lunch_title(dish: Dish, person: Person) -> Text { "{dish.title} for {name(person)}" }

pub fn order_terms(order: Order) -> Text {
  limit = speed(order.recipient.catch_limit)
  if order.lamp is none { "Catches up to {limit}" } else { "Via lamp, up to {limit}" }
}

expect [6.5, 6.501, 0.1 * 3.0].map(speed) == ["6.5 m/s", "6.6 m/s", "0.3 m/s"]

pub fn angle(degrees: Int) -> Text {
  if degrees == 0 { return "straight up" }
  "{degrees.abs()}° {if degrees < 0 { "left" } else { "right" }}"
}

pub fn time(seconds: F64) -> Text { "{seconds.to_fixed(2)} s" }

fn distance(meters: F64) -> Text { "{max(meters, 0.1).to_fixed(1)} m" }

table obstacle_name(obstacle: Obstacle) -> Str {
  :floor => "the floor"
  :hub   => "the hub"
  :tree  => "a tree"
  :spoke => "a spoke"
  :tower => "the tower"
}

// One line of the list of contacts.
pub fn event(flight: Flight, happening: Event) -> Text {
  match happening {
    :warmed => "Warmed by the lamp"
    :passed(person, :not_hers) => "Passed {name(person)}, who didn't order it"
    :passed(person, :cold) => "Too cold for {name(person)}"
    :passed(person, :too_fast(slowest)) => "Too fast for {name(person)}, at {speed(slowest)}"
    :ended(:caught) =>
      "Caught by {name(flight.course.order.recipient.person)}, at {catch_speed(flight)}"
    :ended(:hit(obstacle)) => "Hit {obstacle_name(obstacle)}"
    :ended(:adrift) => "Still adrift, and fetched back"
  }
}

fn catch_speed(flight: Flight) -> Text {
  speed(flight.course.order.recipient.relative_speed(flight.course.line, flight.duration()))
}

// What came of a throw, as a headline and a sentence.
pub fn verdict(flight: Flight) -> (Text, Text) {
  order = flight.course.order
  person = order.recipient.person
  headline = match flight.ending {
    :caught => return ("Delivered!", thanks(person))
    :hit(obstacle) => "It hit {obstacle_name(obstacle)}."
    :adrift => "It never came down."
  }

  match shortfall(flight) {
    :wide_of_lamp(meters) => (headline, "It missed the heat lamp by {distance(meters)}.")
    :out_of_reach(meters) if meters <= 0.0 => (headline, "It was only just coming within reach.")
    :out_of_reach(meters) => (headline, "It was {distance(meters)} out of {whose(person)} reach.")
    :too_fast(slowest) => (
      "Too fast!",
      "It passed {name(person)} at {speed(slowest)}, and {whose(person)} limit is {speed(order.recipient.catch_limit)}.",
    )
  }
}

fn whose(person: Person) -> Text {
  if person == :you { "your" } else { "{person.title}'s" }
}

// Explains the arc that a lunch's owner leaves in the picture.
pub fn arc(person: Person) -> Text {
  "The thin dotted arc shows where {whose(person)} hands have been since the throw, as the floor turns."
}

table thanks(person: Person) -> Str {
  :you   => "Piping hot, and you never took a step."
  :mina  => "“Not a crumb out of place,” says Mina."
  :odile => "“Soft as a feather, dear,” says Odile."
  :priya => "“I thought that was going to miss,” says Priya."
  :wen   => "“Right on time,” says Wen."
  :zora  => "“I watched it all the way up,” says Zora."
  :juno  => "“Didn't even slow down!” shouts Juno."
}

// It gives the angle away, and leaves the player to find the speed.
pub fn hint(solution: Aim) -> Text {
  whole = (solution.speed - 1) / 10
  "Aim {angle(solution.angle)}, at between {whole} and {whole + 1} m/s."
}

// A place round the ring, from where the thrower stands.
pub fn place(degrees: Int) -> Text {
  if degrees % 180 == 0 { "{degrees}°" } else { angle(degrees) }
}

pub fn piece(part: Piece) -> Text {
  match part {
    :lunch(_, lunch) => lunch_title(lunch.dish, lunch.person())
    :thing(_, :tree(_)) => "Tree"
    :thing(_, :spoke(_)) => "Spoke"
  }
}

pub fn fault(found: Fault) -> Text {
  match found {
    :bad_title => "The title needs 1 to {longest_title} characters."
    :crowded(one, other) => "{clashes(one)} with {name(other)}. Hands have to be {room_from_people.to_fixed(0)} meters apart."
    :blocked(person, fixture) => "{clashes(person)} with {fixture_name(fixture)}. Hands have to be {room_from_obstacles} meters clear of it."
    :lamp_too_near => "The lamp clashes with you. It has to be more than {room_from_lamp.to_fixed(0)} meters from your hands."
  }
}

fn clashes(person: Person) -> Text {
  if person == :you { "You clash" } else { "{person.title} clashes" }
}

fn fixture_name(fixture: Fixture) -> Text {
  (noun, bearing) = match fixture {
    :tree(at, _, _) => ("tree", at)
    :spoke(at, _, _) => ("spoke", at)
    :tower(at, _) => ("tower", at)
  }

  "the {noun} at {place(bearing.to_int() else panic("a draft's places are whole degrees"))}"
}

pub fn ticks(ticked: Int, lunches: Int) -> Text {
  if ticked == lunches { return "Every lunch is ticked." }
  "{ticked} of {lunches} ticked. Deliver each lunch to share the round."
}
