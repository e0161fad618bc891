// Draws what a parcel can hit. The shapes are the rules' own solids, so what's seen is what's
// there.
import ../rules/fixture { Fixture, Solid, hub }
import ../rules/station { hub_radius }
import ./pen { Pen, point }

const steel = "#47537d"
const wood = "#855a3c"

pub fn draw_obstacles(pen: Pen, fixtures: [Fixture]) {
  for fixture in fixtures {
    match fixture {
      :tree(bearing, height, crown_radius) => {
        draw_solids(pen, fixture.solids(), wood)
        pen.standing(bearing, height, () => draw_crown(pen, crown_radius))
      }
      :spoke(bearing, gap_bottom, gap_top) => {
        draw_solids(pen, fixture.solids(), steel)
        pen.standing(bearing, 0.0, () => draw_opening(pen, gap_bottom, gap_top))
      }
      :tower(_, _) => draw_solids(pen, fixture.solids(), wood)
    }
  }

  draw_hub(pen)
}

fn draw_solids(pen: Pen, solids: [Solid], color: Str) {
  for solid in solids { pen.line([solid.from, solid.to], solid.radius * 2.0, color) }
}

fn draw_crown(pen: Pen, radius: F64) {
  pen.disc(point(0.0, 0.0), radius + 0.02, "#2f8552")
  pen.disc(point(-0.16, -0.2) * radius, 0.7 * radius, "#45a062")
  pen.disc(point(-0.3, -0.42) * radius, 0.32 * radius, "#63b973")
  for fruit in [point(0.5, -0.2), point(-0.5, 0.25), point(0.12, 0.52), point(0.1, -0.55)] {
    pen.disc(fruit * radius, 0.13, "#ffb347")
  }
}

// Two faint cables carry the load across the gap, behind the parcels, and a light marks each end.
fn draw_opening(pen: Pen, bottom: F64, top: F64) {
  for x in [-0.22, 0.22] {
    pen.line([point(x, -bottom), point(x, -top)], 0.05, "rgb(71 83 125 / 0.3)", dashes: [0.2, 0.2])
  }

  for height in [bottom, top] { pen.disc(point(0.0, -height), 0.2, "#ffd166") }
}

fn draw_hub(pen: Pen) {
  pen.disc(hub.from, hub_radius, steel)
  pen.disc(hub.from, hub_radius - 0.55, "#ffd166")
  pen.disc(hub.from, hub_radius - 1.0, "#fff3cf")
  for bolt in 0..6 {
    pen.disc(point(0.0, hub_radius - 0.28).turned((F64(bolt) * 60.0).to_radians()), 0.11, "#c3cdf0")
  }
}
