// Puts the rules' values into words.
import ./rules/resident { Person }
import ./rules/round { Order }

// A person's name in the middle of a sentence.
fn name(person: Person) -> Str {
  if person == :you { "you" } else { person.title }
}

// Speeds are rounded up, so one that's over a limit never reads as equal to it.
pub fn speed(meters_a_second: F64) -> Text {
  "{((meters_a_second * 10.0 - 1e-9).ceil() / 10.0).to_fixed(1)} m/s"
}

pub fn order_title(order: Order) -> Text { "{order.dish.title} for {name(order.recipient.person)}" }

pub fn order_terms(order: Order) -> Text {
  limit = speed(order.recipient.catch_limit)
  if order.lamp is none { "Catches up to {limit}" } else { "Via the lamp, up to {limit}" }
}

expect [6.5, 6.501, 0.1 * 3.0].map(speed) == ["6.5 m/s", "6.6 m/s", "0.3 m/s"]

pub fn angle(degrees: Int) -> Text {
  if degrees == 0 { return "straight up" }
  "{degrees.abs()}° {if degrees < 0 { "left" } else { "right" }}"
}
