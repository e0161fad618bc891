// Scrolls the page, and points in the inside view.
import test_tabs { BrowserTab, css, wait }
import ../rules/vector { Vector }

pub fn scroll(tab: BrowserTab, pixels: F64) {
  tab.scroll_by(css("main"), 0.0, pixels)
  wait(500ms)
}

pub fn scroll_to_foot(tab: BrowserTab) { scroll(tab, 5000.0) }

pub const inside = css(".inside canvas")

// How far into a picture a place is, given its meters from the axle.
pub fn pixels(tab: BrowserTab, meters: F64) -> F64 {
  (meters / 34.0 + 0.5) * tab.bounding_box(inside).width
}

// Drags with the mouse between two places, given in meters right of and below the axle.
pub fn drag(tab: BrowserTab, from: Vector, to: Vector) {
  tab.point_at(inside, pixels(tab, from.x), pixels(tab, from.y))
  tab.pointer_down()
  tab.point_at(inside, pixels(tab, to.x), pixels(tab, to.y))
  tab.pointer_up()
}

// A finger taps a place, or slides from it to another.
pub fn touch(tab: BrowserTab, from: Vector, to: Vector? = none) {
  tab.finger_down(inside, pixels(tab, from.x), pixels(tab, from.y))
  if to is some(place) {
    tab.finger_move(inside, pixels(tab, place.x), pixels(tab, place.y))
  }

  tab.finger_up()
}
