// This parcel hangs still in space, at the height of everyone's hands, which pass it at 7.5 m/s.
const hanging = Line { start: Vector { y: 12.5 }, velocity: Vector {} }

// The station takes this long to bring someone from a quarter turn away.
const quarter_turn = 2.618

fn mina(catch_limit: F64, pace: F64 = 0.0) -> Resident {
  Resident { person: :mina, bearing: -90.0, catch_limit, pace }
}

test "a parcel that's still in space can be too fast for someone on the floor" {
  expect mina(7.4).relative_speed(hanging, quarter_turn).is_near(7.5, 1e-9)
  expect mina(7.4).can_reach(hanging, quarter_turn)
  expect not mina(7.4).can_catch(hanging, quarter_turn)
  expect mina(7.6).can_catch(hanging, quarter_turn)
}

test "a slow parcel isn't caught until it's within reach" {
  // Her hands are 1.35 m away at 0.18 s before they pass it, and 1.42 m away at 0.19 s.
  expect mina(20.0).can_catch(hanging, quarter_turn - 0.18)
  expect not mina(20.0).can_catch(hanging, quarter_turn - 0.19)
}

test "skating against the spin slows the parcel for her, and skating with it speeds it up" {
  expect mina(9.0, pace: -5.6).relative_speed(hanging, 1.0).is_near(2.5, 1e-9)
  expect mina(9.0, pace: 5.6).relative_speed(hanging, 1.0).is_near(12.5, 1e-9)
}

test "a skater moves along the floor at her pace" {
  // Seven meters of floor are half a radian, which is 28.648 degrees.
  expect mina(9.0, pace: 3.5).hands(:inside, 2.0).distance_to(spot(-61.352, 1.5)) < 0.001
}

test "a skater stands from the very moment that she stops" {
  skater = Resident { ..mina(9.0, pace: -5.6), stops_at: 2.0 }
  expect skater.relative_speed(hanging, 1.99).is_near(2.5, 1e-9)
  expect skater.relative_speed(hanging, 2.0).is_near(7.5, 1e-9)

  // She has skated 11.2 m by then, which is 45.837 degrees.
  for seconds in [2.0, 2.01, 20.0] {
    expect skater.hands(:inside, seconds).distance_to(spot(-135.837, 1.5)) < 0.001
  }
}
