// These drag pieces of the picnic, whose places are worked out by hand in meters from the axle.
import test_tabs { BrowserTab, css }
import ../rules/draft { Draft }
import ../rules/samples { picnic, picnic_throws }
import ../testing/drafting { open_draft, store_draft }
import ../testing/gestures { drag, inside, pixels }
import ./pen { point }

with test_tabs

fn open_picnic(has_touch: Bool = false) -> BrowserTab {
  tab = open_draft(has_touch: has_touch)
  store_draft(tab, Draft { design: picnic, throws: picnic_throws })
  tab
}

fn figures(tab: BrowserTab, names: [Str]) -> Text {
  (tab.texts(css(".inspector h3")) + names.map(name => tab.value(name))).join(", ")
}

test "each kind of piece follows the pointer, within its limits" {
  set_time_limit(120s)
  tab = open_picnic()
  drag(tab, point(7.71, 9.19), point(-11.0, 0.0))
  expect figures(tab, ["Place", "Side", "Crown height"]) == "Tree, 90, left, 3.0"
  drag(tab, point(-2.05, 5.64), point(0.0, -1.0))
  expect figures(tab, ["Lamp place", "Lamp height"]) == "Pizza for you, 180, 10.0"
  drag(tab, point(9.36, 1.65), point(6.01, -6.01))
  expect figures(tab, ["Place", "Side", "Tower height"]) == "Fish pie for Zora, 135, right, 4.0"

  // This holds the spoke by its foot, and takes it over the top of the ring.
  drag(tab, point(-11.69, -6.75), point(3.0, -5.2))
  expect figures(tab, ["Place", "Side", "Open from", "Open to"]) == "Spoke, 150, right, 2.0, 7.0"
}

test "a press that barely slips only picks a piece, and one on nothing does nothing" {
  tab = open_picnic()
  before = tab.stored(:local, "draft")
  drag(tab, point(8.2, 9.0), point(8.35, 9.15))
  drag(tab, point(0.0, -9.0), point(5.0, -9.0))
  expect figures(tab, []) == "Tree" and tab.stored(:local, "draft") == before
}

test "on a phone, a finger drags a neighbor along the floor, and an interruption puts her back" {
  tab = open_draft(has_touch: true)
  tab.resize(390, 800)
  is_interrupted = each(false, true)
  tab.finger_down(inside, pixels(tab, 8.84), pixels(tab, 8.84))
  tab.finger_move(inside, pixels(tab, 6.0), pixels(tab, 0.0))
  expect figures(tab, ["Place", "Stands on"]) == "Miso soup for Mina, 90, floor"
  if is_interrupted { tab.cancel_touch() } else { tab.finger_up() }
  expect tab.value("Place") == if is_interrupted { "45" } else { "90" }
}
