// Reads colors off the pictures.
import test_tabs { BrowserTab, TestColor, css }

pub const minas_color = (214, 47, 108)

// A picture's colors at some places, given in meters right of and below the axle. On a phone the
// outside picture is smaller, and has padding above it.
pub fn colors_in(tab: BrowserTab, view: Str, places: [(F64, F64)]) -> List<TestColor> {
  canvas = css(".{view} canvas")
  box = tab.bounding_box(canvas)
  places.map(
    ((x, y)) => tab.color_at(
      canvas,
      (x / 34.0 + 0.5) * box.width,
      (y / 34.0 - 0.5) * box.width + box.height,
    )
  )
}

// Whether the picture has this color at such a place.
pub fn is_painted(tab: BrowserTab, view: Str, x: F64, y: F64, color: (Int, Int, Int)) -> Bool {
  is_like(colors_in(tab, view, [(x, y)])[0], color)
}

pub fn is_like(found: TestColor, color: (Int, Int, Int)) -> Bool {
  (found.r - color.0).abs() + (found.g - color.1).abs() + (found.b - color.2).abs() < 40
}
