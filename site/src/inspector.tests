// Figures that are typed without Enter, and count when their field is left.
import test_tabs { BrowserTab, css }
import ./helpers { open_draft, order_notes, pixels, set_place }

with test_tabs

// Touches the inside view, at some meters right of and below the axle.
fn touch(tab: BrowserTab, x: F64, y: F64) {
  tab.finger_down(css(".inside canvas"), pixels(tab, x), pixels(tab, y))
  tab.finger_up()
}

test "on a touch screen, a typed figure counts when something else is tapped in the picture" {
  set_time_limit(3m)
  tab = open_draft(has_touch: true)
  tab.resize(390, 800)
  tab.click("Add a tree")
  set_place(tab, -100)
  tab.tap(css(".ticket"))
  tab.type("Limit", "9.5")
  touch(tab, -11.0, -1.9)
  expect tab.texts(css(".thing[aria-pressed=true]")) == ["Tree, 100° left"]
  expect order_notes(tab) == ["Catches up to 9.5 m/s"]

  tab.type("Crown radius", "1.5")
  touch(tab, 8.8, 8.8)
  expect tab.value("Limit") == "9.5"
  tab.reload()
  expect tab.value("Limit") == "9.5"
  tab.tap("Tree, 100° left")
  expect tab.value("Crown radius") == "1.5"
}
