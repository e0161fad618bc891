import ./model
import ./station { spot }

const hands = Vector { y: 12.5 }

test "the inside view is the curve that a resident's own physics predicts" (aim: Aim) {
  line = Line.thrown(hands, aim)
  var body = model.launch(hands, aim)
  for instant in 1..=600 {
    body.advance()
    expect line.position(:inside, F64(instant) / 100.0).distance_to(body.position) < 1e-6
  }
}

test "from outside, the parcel covers equal steps along one straight line" (aim: Aim, tenths: u8) {
  line = Line.thrown(hands, aim)
  seconds = F64(tenths) / 10.0
  first_step = line.position(:outside, 1.0) - line.position(:outside, 0.0)
  later_step = line.position(:outside, seconds + 1.0) - line.position(:outside, seconds)
  expect first_step.distance_to(later_step) < 1e-9
}

test "both views put the parcel at the same place in the station" (aim: Aim, tenths: u8) {
  line = Line.thrown(hands, aim)
  seconds = F64(tenths) / 10.0
  for viewpoint in Viewpoint.all {
    in_station = line.position(viewpoint, seconds).turned(-viewpoint.station_turn(seconds))
    expect in_station.distance_to(line.position(:inside, seconds)) < 1e-9
  }
}

test "a throw that cancels the floor's speed hangs still in space, and circles the ring" {
  line = Line.thrown(hands, Aim { angle: -90, speed: 75 })
  expect line.position(:outside, 5.0).distance_to(hands) < 1e-9

  // In five seconds the station turns three radians, which is 171.887 degrees.
  expect line.position(:inside, 5.0).distance_to(spot(-171.887, 1.5)) < 0.001
}

expect spot(90.0, 4.0).distance_to(Vector { x: 10.0 }) < 1e-9
