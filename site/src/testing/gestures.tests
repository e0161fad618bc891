// Scrolls the page, and points in the inside view.
import test_tabs { BrowserTab, css, wait }

pub fn scroll(tab: BrowserTab, pixels: F64) {
  tab.scroll_by(css("main"), 0.0, pixels)
  wait(500ms)
}

pub fn scroll_to_foot(tab: BrowserTab) { scroll(tab, 5000.0) }

// How far into a picture a place is, given its meters from the axle.
pub fn pixels(tab: BrowserTab, meters: F64) -> F64 {
  (meters / 34.0 + 0.5) * tab.bounding_box(css(".inside canvas")).width
}
