// The few shapes that everything is drawn from. Lengths are in the station's meters.
import browser
import math { tau }
import ../rules/station { floor_radius }
import ../rules/vector { Vector }

pub data Pen { context: CanvasRenderingContext2D }

pub fn point(x: F64, y: F64) -> Vector { Vector { x, y } }

pub fn Pen.disc(self, center: Vector, radius: F64, color: Str) {
  @context.fill_style = color
  @context.begin_path()
  @context.arc(center.x, center.y, radius, 0, tau)
  @context.fill()
}

pub fn Pen.circle(self, center: Vector, radius: F64, width: F64, color: Str, dashes: [F64] = []) {
  @context.begin_path()
  @context.arc(center.x, center.y, radius, 0, tau)
  @stroke(width, color, dashes)
}

pub fn Pen.line(self, points: [Vector], width: F64, color: Str, dashes: [F64] = []) {
  @trace(points)
  @stroke(width, color, dashes)
}

pub fn Pen.polygon(self, corners: [Vector], color: Str) {
  @trace(corners)
  @context.fill_style = color
  @context.fill()
}

pub fn Pen.box(self, center: Vector, width: F64, height: F64, color: Str, rounding: F64 = 0.0) {
  @context.fill_style = color
  @context.begin_path()
  @context.round_rect(center.x - width / 2.0, center.y - height / 2.0, width, height, rounding)
  @context.fill()
}

// Draws with the origin moved to `origin`, and then turned counterclockwise.
pub fn Pen.placed(self, origin: Vector, turn: F64, draw: fn()) {
  @context.save()
  @context.translate(origin.x, origin.y)
  @context.rotate(-turn)
  draw()
  @context.restore()
}

// Draws with the origin at a place in the station, and with the hub straight overhead.
pub fn Pen.standing(self, bearing: F64, height: F64, draw: fn()) {
  turn = bearing.to_radians()
  @placed(point(0.0, floor_radius - height).turned(turn), turn, () => draw())
}

fn Pen.trace(self, points: [Vector]) {
  @context.begin_path()
  for each in points { @context.line_to(each.x, each.y) }
}

fn Pen.stroke(self, width: F64, color: Str, dashes: [F64]) {
  @context.line_width = width
  @context.stroke_style = color
  @context.set_line_dash(dashes)
  @context.stroke()
}

// Browsers lay out very small type badly, so text is set at 20 pixels and then scaled down.
const font_pixels = 20.0

const label_height = 1.5 * font_pixels

// Draws a word or two on a pill that fits them.
pub fn Pen.label(self, center: Vector, text: Str, size: F64, ink: Str, paper: Str) {
  @lettering(center, size, () => {
    width = max(@context.measure_text(text).width + font_pixels * 0.8, label_height)
    @box(point(0.0, 0.0), width, label_height, paper, rounding: label_height / 2.0)
    @context.fill_style = ink
    @context.fill_text(text, 0, 1)
  })
}

// Draws a number on a disc. Two digits are narrowed to fit it, and keep their height.
pub fn Pen.round_label(self, center: Vector, text: Str, size: F64, ink: Str, paper: Str) {
  @lettering(center, size, () => {
    @disc(point(0.0, 0.0), label_height / 2.0, paper)
    @context.fill_style = ink
    @context.fill_text(text, 0, 1, 1.15 * font_pixels)
  })
}

fn Pen.lettering(self, center: Vector, size: F64, draw: fn()) {
  @placed(center, 0.0, () => {
    @context.scale(size / font_pixels, size / font_pixels)
    @context.font = "700 {font_pixels}px system-ui, sans-serif"
    @context.text_align = :center
    @context.text_baseline = :middle
    draw()
  })
}
