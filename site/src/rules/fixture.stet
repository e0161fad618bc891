// The things that a parcel can hit, apart from the floor.
import ./station { floor_radius, hub_radius, spot }
import ./vector { Vector }

pub const trunk_radius = 0.2
pub const spoke_radius = 0.35
pub const deck_radius = 0.15
pub const deck_half_width = 1.1

// Bearings are in degrees, and heights are in meters above the floor.
pub type Fixture =
  // The height is to the middle of the crown.
  | tree(bearing: F64, height: F64, crown_radius: F64)

  // A spoke runs from the floor to the hub, and is open between two heights.
  | spoke(bearing: F64, gap_bottom: F64, gap_top: F64)

  // A deck on a post, for someone to stand on.
  | tower(bearing: F64, height: F64)

pub type Obstacle = floor | hub | tree | spoke | tower

// Every point within `radius` of the segment between `from` and `to`.
pub data Solid { obstacle: Obstacle, from: Vector, to: Vector, radius: F64 }

pub const hub = Solid { obstacle: :hub, from: Vector {}, to: Vector {}, radius: hub_radius }

// How far a point is from the surface. It's negative for a point inside.
pub fn Solid.clearance(self, point: Vector) -> F64 {
  point.distance_to_segment(@from, @to) - @radius
}

pub fn Fixture.solids(self) -> List<Solid> {
  match self {
    :tree(bearing, height, crown_radius) => [
      upright(:tree, bearing, 0.0, height, trunk_radius),
      upright(:tree, bearing, height, height, crown_radius),
    ]
    :spoke(bearing, gap_bottom, gap_top) => [
      upright(:spoke, bearing, 0.0, gap_bottom, spoke_radius),
      upright(:spoke, bearing, gap_top, floor_radius, spoke_radius),
    ]
    :tower(bearing, height) => [
      upright(:tower, bearing, 0.0, height - deck_radius, deck_radius),
      deck(bearing, height),
    ]
  }
}

fn upright(obstacle: Obstacle, bearing: F64, bottom: F64, top: F64, radius: F64) -> Solid {
  Solid { obstacle, from: spot(bearing, bottom), to: spot(bearing, top), radius }
}

fn deck(bearing: F64, height: F64) -> Solid {
  middle = spot(bearing, height - deck_radius)
  half = Vector { x: deck_half_width }.turned(bearing.to_radians())
  Solid { obstacle: :tower, from: middle - half, to: middle + half, radius: deck_radius }
}
