// Reads a white digit off a picture. The font is the machine's own, so this compares coarse shapes.
import test_tabs { BrowserTab }
import ../helpers { colors_in }

// The digits from 0 to 5, each seven cells wide and nine high. No flight has over four contacts.
const shapes: List<Text> = [
  "..###.. .####.. .#####. .#####. ....##. .######",
  ".##.##. #####.. ######. ####### ...###. .##....",
  "##...## ..###.. ....### .....## ..####. .##....",
  "##...## ..###.. ....### ....### ..#.##. .#####.",
  "##...## ..###.. ...###. ..####. .##.##. ....###",
  "##...## ..###.. ..###.. ....### ##..##. .....##",
  "##...## ..###.. .###... .....## ####### .....##",
  ".##.##. ..###.. ####### #...### ....##. #...###",
  "..###.. ####### ####### ######. ....##. ######.",
]

// The white points in a square that's 0.8 m across, as a column and a row from 0 to 15.
fn ink_around(tab: BrowserTab, view: Str, x: F64, y: F64) -> List<(Int, Int)> {
  grid = List.filled_by(256, index => (index % 16, index / 16))
  places =
    grid.map(((column, row)) => (x + (F64(column) - 7.5) * 0.05, y + (F64(row) - 7.5) * 0.05))
  var ink = List<(Int, Int)>()
  for index, color in colors_in(tab, view, places) {
    if min(color.r, min(color.g, color.b)) > 190 { ink.push(grid[index]) }
  }

  ink
}

// The middle of one of some equal bands, which together just cover the values.
fn middle_of_band(band: Int, bands: Int, values: [Int]) -> Int {
  (low, high) = (values.min() else 0, values.max() else 0)
  low + (2 * band + 1) * (high - low + 1) / (2 * bands)
}

// How many cells are wrong, when a digit's shape is stretched over the ink.
fn mismatches(ink: [(Int, Int)], digit: Int) -> Int {
  (columns, rows) = (ink.map(point => point.0), ink.map(point => point.1))
  var count = 0
  for row, line in shapes {
    for column in 0..7 {
      is_inked = ink.has((middle_of_band(column, 7, columns), middle_of_band(row, 9, rows)))
      if is_inked != (line[8 * digit + column] == '#') { count += 1 }
    }
  }

  count
}

// The digit whose middle is at a place, given in meters right of and below the axle.
pub fn digit_at(tab: BrowserTab, view: Str, x: F64, y: F64) -> Int? {
  ink = ink_around(tab, view, x, y)
  if not (20 <= ink.size <= 128) { return none }
  scores = List.filled_by(6, digit => mismatches(ink, digit))
  scores.find_min_by(score => score)
}
