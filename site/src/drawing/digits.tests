// Reads a white digit off a picture. The font is the machine's own, so this compares coarse shapes.
import test_tabs { BrowserTab, TestColor, css }
import ../testing/colors { colors_in }

// The digits from 0 to 9, each seven cells wide and nine high.
const shapes: List<Text> = [
  "..###.. .####.. .#####. .#####. ....##. .###### ..####. ####### .#####. ..###..",
  ".##.##. #####.. ######. ####### ...###. .##.... .##.... ####### ##...## .##.##.",
  "##...## ..###.. ....### .....## ..####. .##.... ##..... ....##. ##...## ##...##",
  "##...## ..###.. ....### ....### ..#.##. .#####. ######. ....##. .##.##. ##...##",
  "##...## ..###.. ...###. ..####. .##.##. ....### ###.### ...###. .#####. ###.###",
  "##...## ..###.. ..###.. ....### ##..##. .....## ##...## ...##.. ##...## .######",
  "##...## ..###.. .###... .....## ####### .....## ##...## ..###.. ##...## .....##",
  ".##.##. ..###.. ####### #...### ....##. #...### .##.##. ..##... ###.### ....##.",
  "..###.. ####### ####### ######. ....##. ######. ..###.. .###... .#####. .####..",
]

fn is_ink(color: TestColor) -> Bool { min(color.r, min(color.g, color.b)) > 190 }

// The white points in a box that's `side` meters high, as a column and a row from 0 to 15.
fn ink_around(
  tab: BrowserTab,
  view: Str,
  x: F64,
  y: F64,
  side: F64,
  aspect: F64,
) -> List<(Int, Int)> {
  cell = side / 16.0
  grid = List.filled_by(256, index => (index % 16, index / 16))
  places = grid.map(
    ((column, row)) => (x + (F64(column) - 7.5) * cell * aspect, y + (F64(row) - 7.5) * cell)
  )
  var ink = List<(Int, Int)>()
  for index, color in colors_in(tab, view, places) {
    if is_ink(color) { ink.push(grid[index]) }
  }

  ink
}

// The middle of one of some equal bands, which together just cover the values.
fn middle_of_band(band: Int, bands: Int, values: [Int]) -> Int {
  (low, high) = (values.min() else 0, values.max() else 0)
  low + (2 * band + 1) * (high - low + 1) / (2 * bands)
}

// How many cells are wrong, when a digit's shape is stretched over the ink.
fn mismatches(ink: [(Int, Int)], digit: Int) -> Int {
  (columns, rows) = (ink.map(point => point.0), ink.map(point => point.1))
  var count = 0
  for row, line in shapes {
    for column in 0..7 {
      is_inked = ink.has((middle_of_band(column, 7, columns), middle_of_band(row, 9, rows)))
      if is_inked != (line[8 * digit + column] == '#') { count += 1 }
    }
  }

  count
}

// The digit whose middle is at a place, given in meters right of and below the axle.
pub fn digit_at(
  tab: BrowserTab,
  view: Str,
  x: F64,
  y: F64,
  side: F64 = 0.8,
  aspect: F64 = 1.0,
) -> Int? {
  ink = ink_around(tab, view, x, y, side, aspect)
  if not (20 <= ink.size <= 128) { return none }
  scores = List.filled_by(10, digit => mismatches(ink, digit))
  scores.find_min_by(score => score)
}

// A number's two digits are narrowed, and stand to each side of its middle.
pub fn two_digits_at(tab: BrowserTab, view: Str, x: F64, y: F64, side: F64) -> Int? {
  tens = try digit_at(tab, view, x - 0.3 * side, y, side: side, aspect: 0.6)
  10 * tens + try digit_at(tab, view, x + 0.3 * side, y, side: side, aspect: 0.6)
}

// How high the digit in such a square is, in CSS pixels. It's measured a little short, if anything.
pub fn digit_height(tab: BrowserTab, view: Str, x: F64, y: F64, side: F64) -> F64 {
  rows = List.filled_by(49, row => y + side * (F64(row) / 48.0 - 0.5))
  top = rows.first_where(row => has_ink(tab, view, x, row, side)) else return 0.0
  foot = rows.reversed().first_where(row => has_ink(tab, view, x, row, side)) else return 0.0
  (foot - top) / 34.0 * tab.bounding_box(css(".{view} canvas")).width
}

fn has_ink(tab: BrowserTab, view: Str, x: F64, row: F64, side: F64) -> Bool {
  places = List.filled_by(9, column => (x + side * (F64(column) - 4.0) / 12.0, row))
  colors_in(tab, view, places).any(is_ink)
}
