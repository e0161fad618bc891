// A second account of the physics, for tests to compare with. It never leaves the station: it
// pushes the parcel along in small steps by the centrifugal and Coriolis forces that a resident
// would measure. It has its own copies of the station's figures, and shares no formula with the
// game.
import ./aim { Aim }
import ./vector { Vector }

const turn_rate = 0.6

pub data Body { position: Vector, velocity: Vector }

pub fn launch(position: Vector, aim: Aim) -> Body {
  (radians, speed) = (F64(aim.angle).to_radians(), F64(aim.speed) * 0.1)
  Body { position, velocity: Vector { x: speed * radians.sin(), y: -speed * radians.cos() } }
}

fn acceleration(body: Body) -> Vector {
  centrifugal = body.position * (turn_rate * turn_rate)
  coriolis = Vector { x: -body.velocity.y, y: body.velocity.x } * (2.0 * turn_rate)
  centrifugal + coriolis
}

// Moves on by a hundredth of a second, in ten steps of the midpoint method.
pub fn Body.advance(edit self) {
  step = 0.001
  for _ in 0..10 {
    middle = Body {
      position: @position + @velocity * (step / 2.0),
      velocity: @velocity + acceleration(self) * (step / 2.0),
    }

    @position += middle.velocity * step
    @velocity += acceleration(middle) * step
  }
}
