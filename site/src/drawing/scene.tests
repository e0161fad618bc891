// These read pixels back, at places worked out by hand in meters from the axle.
import test_tabs { wait }
import ../rules/aim { Aim }
import ../rules/samples { lob, skim }
import ../testing/colors { is_painted, minas_color }
import ../testing/opening { open_round }
import ../testing/throwing { throw_and_wait, throw_at_once, wind_to }

with test_tabs

test "the skater and the spoke are where the rules have them, in both views" {
  tab = open_round(name: "Round 8: Go long")
  throw_and_wait(tab, skim, time: 4s)
  wind_to(tab, 200)

  // In two seconds Juno skates from -60 to -92.74 degrees, and the station turns 68.75 degrees.
  junos_color = (184, 47, 184)
  steel = (71, 83, 125)
  expect is_painted(tab, "inside", -12.89, -0.62, junos_color)
  expect is_painted(tab, "outside", -5.25, 11.79, junos_color)
  expect is_painted(tab, "inside", 10.83, 6.25, steel)
  expect is_painted(tab, "outside", 9.75, -7.82, steel)

  // This is in the spoke's opening.
  expect not is_painted(tab, "inside", 7.36, 4.25, steel)
}

test "from 14 seconds on, both views show Juno standing short of the spoke" {
  set_time_limit(120s)
  tab = open_round(name: "Round 8: Go long")
  throw_at_once(tab, Aim { angle: -86, speed: 81 })
  junos_color = (184, 47, 184)

  // She stops at 70.82 degrees. Her arrow, 2.1 m ahead of her, shows until then.
  wind_to(tab, 1399)
  expect is_painted(tab, "inside", 11.84, 6.3, junos_color)
  for (instant, x, y) in [(1400, -2.70, -12.61), (1700, -11.67, 5.50), (2000, 8.01, 10.11)] {
    wind_to(tab, instant)
    expect is_painted(tab, "inside", 12.18, 4.24, junos_color)
    expect is_painted(tab, "outside", x, y, junos_color)
    expect not is_painted(tab, "inside", 11.84, 6.3, junos_color)
  }
}

test "the circle round her hands is as wide as her reach" {
  tab = open_round()
  wait(400ms)

  // These are 1.15 m and 1.65 m from Mina's hands.
  pale = (240, 247, 249)
  expect is_painted(tab, "inside", 9.65, 8.03, pale)
  expect not is_painted(tab, "inside", 10.01, 7.67, pale)
}

test "from outside, a throw starts wherever the station has carried the thrower" {
  tab = open_round()
  throw_and_wait(tab, Aim { angle: -30, speed: 80 }, time: 4s)

  // A second after the first throw, the station has turned 0.6 radians.
  wind_to(tab, 100)
  throw_and_wait(tab, Aim { angle: -30, speed: 80 }, time: 4s)
  expect is_painted(tab, "outside", 6.03, 2.62, minas_color)
  expect is_painted(tab, "inside", -0.26, 6.57, minas_color)
  wind_to(tab, 0)
  expect is_painted(tab, "outside", 7.37, 10.77, (217, 72, 28))
}

test "the replay of a delivery shows the parcel in the air again" {
  tab = open_round()
  throw_and_wait(tab, lob)

  // After 0.6 s the parcel is at (6.04, 6.76), and this is its knot, which is clear of the trail.
  expect not is_painted(tab, "outside", 5.89, 6.34, minas_color)
  wind_to(tab, 60)
  expect is_painted(tab, "outside", 5.89, 6.34, minas_color)
}
