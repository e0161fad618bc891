// Everything that a parcel can't hit: space, the hull, and the village on the far wall. The village
// is pale, so that nobody takes it for an obstacle.
import browser
import math { tau }
import random
import ../rules/station { floor_radius, spot }
import ../rules/vector { Vector }
import ./camera { picture_size }
import ./pen { Pen, point }

const axle = Vector {}
const wall_colors: List<Text> = ["#f1d5c4", "#c5dbe0", "#efe1b9", "#d6d2e6", "#cfe2cd"]

data Star { position: Vector, radius: F64, color: Text }

const stars = scatter_stars()

// They fill the band that the picture's corners sweep as it turns.
fn scatter_stars() -> List<Star> {
  var chance = random.new(7), scattered = List<Star>()
  for _ in 0..190 {
    position = point(0.0, 16.0 + 9.0 * chance.float()).turned(tau * chance.float())
    brightness = chance.float()
    color = "rgb(220 230 255 / {(0.3 + 0.7 * brightness).to_fixed(2)})"
    scattered.push(Star { position, radius: 0.04 + 0.07 * brightness * brightness, color })
  }

  scattered
}

pub fn draw_space(pen: Pen) {
  pen.disc(axle, picture_size, "#0c1230")
  for star in stars { pen.disc(star.position, star.radius, star.color) }
  pen.placed(point(14.2, -14.2), 0.4, () => draw_planet(pen))
  pen.disc(point(-14.4, 13.6), 0.7, "#aab2cc")
  pen.disc(point(-14.2, 13.4), 0.18, "#8a93b2")
}

fn draw_planet(pen: Pen) {
  pen.disc(axle, 2.3, "rgb(110 180 255 / 0.14)")
  pen.disc(axle, 2.0, "#3f83d4")
  pen.line([point(-1.1, -0.7), point(-0.3, -0.9), point(-0.5, -0.1)], 0.8, "#63b98c")
  pen.line([point(0.6, 0.6), point(1.0, 0.9)], 0.9, "#63b98c")
  pen.line([point(0.2, -0.3), point(1.5, -0.3)], 0.22, "#dcecff")
  pen.line([point(-1.3, 0.9), point(-0.3, 0.9)], 0.22, "#dcecff")
}

pub fn draw_village(pen: Pen) {
  draw_daylight(pen)
  for bearing in [-140.0, -38.0, 72.0, 158.0] { pen.standing(bearing, 6.8, () => draw_cloud(pen)) }

  for house in 0..15 {
    height = 1.7 + F64(house * 7 % 4) * 0.45
    color = wall_colors[house % wall_colors.size]
    pen.standing(F64(house) * 24.0 + 12.0, 0.0, () => draw_house(pen, height, color))
  }
}

fn draw_daylight(pen: Pen) {
  light = pen.context.create_radial_gradient(0, 0, 0, 0, 0, floor_radius)
  light.add_color_stop(0.1, "#fff3cf")
  light.add_color_stop(0.5, "#eef3e6")
  light.add_color_stop(1, "#bfe2ea")
  pen.context.fill_style = light
  pen.context.begin_path()
  pen.context.arc(0, 0, floor_radius, 0, tau)
  pen.context.fill()
  for ray in 0..12 {
    bearing = F64(ray) * 30.0
    pen.polygon(
      [axle, spot(bearing - 7.0, 0.0), spot(bearing + 7.0, 0.0)],
      "rgb(255 255 255 / 0.2)",
    )
  }
}

fn draw_cloud(pen: Pen) {
  pen.line([point(-1.0, 0.0), point(1.0, 0.0)], 0.7, "#fdfefb")
  pen.disc(point(-0.3, -0.35), 0.6, "#fdfefb")
  pen.disc(point(0.45, -0.25), 0.45, "#fdfefb")
}

fn draw_house(pen: Pen, height: F64, color: Str) {
  pen.box(point(0.0, -height / 2.0), 2.2, height, color)
  pen.polygon([point(-1.3, -height), point(0.0, -height - 0.8), point(1.3, -height)], "#b4c6d4")
  pen.box(point(-0.45, -0.5), 0.5, 1.0, "#b4c6d4", rounding: 0.12)
  for x in [-0.45, 0.5] { pen.box(point(x, 0.42 - height), 0.42, 0.38, "#fffdf2") }
}

pub fn draw_hull(pen: Pen) {
  pen.circle(axle, floor_radius + 1.1, 1.2, "#55628c")
  pen.circle(axle, floor_radius + 1.7, 0.14, "#8d9ac4")
  pen.circle(axle, floor_radius + 0.48, 0.3, "#7a5843")
  pen.circle(axle, floor_radius + 0.18, 0.36, "#58ad66")
  for panel in 0..36 {
    pen.standing(F64(panel) * 10.0 + 5.0, -1.15, () => draw_panel(pen, panel))
  }
}

// Every third panel has an arrow, which shows the way that the station spins.
fn draw_panel(pen: Pen, number: Int) {
  if number % 3 == 1 {
    pen.line([point(-0.15, -0.26), point(0.17, 0.0), point(-0.15, 0.26)], 0.13, "#c3cdf0")
  } else {
    pen.box(axle, 0.9, 0.3, if number % 4 == 0 { "#ffd98a" } else { "#39446b" }, rounding: 0.15)
  }
}
