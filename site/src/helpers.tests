// Steps that the page tests share.
import json
import test_tabs { BrowserTab, TestColor, css, open_blank_tab, wait }
import ./rules/aim { Aim }
import ./rules/challenge { seal }
import ./rules/design { Design }
import ./rules/draft { Draft }
import ./rules/rounds { rounds }

// Phones and tablets both ways up, desktops, and the windows on each side of a change of layout.
pub const screens = [
  (320, 568), (360, 640), (390, 800), (568, 320), (667, 375), (844, 390), (599, 1000), (600, 1000),
  (768, 1024), (820, 1100), (999, 699), (999, 700), (1000, 700), (1024, 768), (1360, 500),
  (1920, 1080),
]

// Reduced motion holds the station still until the throw, so the outside view is predictable.
pub fn open_round(name: Str = "Round 1: Next door", has_touch: Bool = false) -> BrowserTab {
  tab = open_at("/", has_touch: has_touch)
  tab.click(name)
  tab
}

pub fn open_at(address: Str, browser: Str = "tab", has_touch: Bool = false) -> BrowserTab {
  tab = open_blank_tab(browser: browser)
  tab.set_reduced_motion(true)
  tab.resize(1360, 800)
  if has_touch { tab.add_touch_screen() }
  tab.visit(address)
  tab.set_frame_rate(5)
  tab
}

pub fn link_to(design: Design, throws: List<Aim?>) -> Text {
  "/#{seal(json.encode(Draft { design, throws }))}"
}

// Each shared round's title and stars, with a mark on the one that's chosen.
pub fn shelf_of(tab: BrowserTab) -> List<Text> {
  var rows = List<Text>()
  for index, title in tab.texts(css(".shelf bdi")) {
    row = ".shelf li:nth-child({index + 1})"
    mark = if tab.count(css("{row} [aria-current=step]")) == 1 { "> " } else { "" }
    rows.push("{mark}{title} {tab.count(css("{row} .earned"))}")
  }

  rows
}

pub fn remove(tab: BrowserTab, round: Str, answer: Str = "Remove") {
  tab.click("Remove shared round {round}")
  tab.click(css("dialog button", text: answer))
}

pub fn expect_round(tab: BrowserTab, title: Str, throws: Str) {
  expect tab.texts(css("h2")) == [title]
  expect tab.texts(css(".tally")).map(tally => tally.cut('.').0) == ["{throws} so far"]
}

// Saves one star in every round but these, and opens the first of them.
pub fn star_all_but(tab: BrowserTab, unstarred: [Int]) {
  var entries = List<Text>()
  for index, round in rounds {
    if not unstarred.has(index) { entries.push("\"{round.title}\": 1") }
  }

  tab.store(:local, "progress", "\{\"best\": \{{entries.join(", ")}}}")
  tab.reload()
  tab.set_frame_rate(2)
}

pub fn aim_at(tab: BrowserTab, angle: Int, speed: Int) {
  tab.type("Angle", "{angle}")
  tab.type("Speed", "{speed}")
}

pub fn throw_and_wait(tab: BrowserTab, angle: Int, speed: Int, time: Duration = 3s) {
  aim_at(tab, angle, speed)
  tab.click("Throw")
  wait(time)
}

pub fn throw_at_once(tab: BrowserTab, angle: Int, speed: Int) {
  aim_at(tab, angle, speed)
  tab.click("Throw")
  tab.click("Skip")
}

pub fn wind_to(tab: BrowserTab, instant: Int) {
  tab.type("Time since the throw", "{instant}")
  wait(400ms)
}

pub fn scroll(tab: BrowserTab, pixels: F64) {
  tab.scroll_by(css("main"), 0.0, pixels)
  wait(500ms)
}

pub fn scroll_to_foot(tab: BrowserTab) { scroll(tab, 5000.0) }

pub fn readings(tab: BrowserTab) -> List<Text> { tab.texts(css(".reading")) }

pub fn order_notes(tab: BrowserTab) -> List<Text> { tab.texts(css(".ticket small")) }

// How far into a picture a place is, given its meters from the axle.
pub fn pixels(tab: BrowserTab, meters: F64) -> F64 {
  (meters / 34.0 + 0.5) * tab.bounding_box(css(".inside canvas")).width
}

// A picture's colors at some places, given in meters right of and below the axle. On a phone the
// outside picture is smaller, and has padding above it.
pub fn colors_in(tab: BrowserTab, view: Str, places: [(F64, F64)]) -> List<TestColor> {
  canvas = css(".{view} canvas")
  box = tab.bounding_box(canvas)
  places.map(
    ((x, y)) => tab.color_at(
      canvas,
      (x / 34.0 + 0.5) * box.width,
      (y / 34.0 - 0.5) * box.width + box.height,
    )
  )
}

// Whether the picture has this color at such a place.
pub fn is_painted(tab: BrowserTab, view: Str, x: F64, y: F64, color: (Int, Int, Int)) -> Bool {
  is_like(colors_in(tab, view, [(x, y)])[0], color)
}

pub fn is_like(found: TestColor, color: (Int, Int, Int)) -> Bool {
  (found.r - color.0).abs() + (found.g - color.1).abs() + (found.b - color.2).abs() < 40
}

pub const minas_color = (214, 47, 108)

pub fn open_draft(has_touch: Bool = false) -> BrowserTab {
  open_round(name: "Make a round", has_touch: has_touch)
}

// A new draft, whose soup has been delivered once.
pub fn open_ticked_draft() -> BrowserTab {
  tab = open_draft()
  tab.click("Try it")
  throw_at_once(tab, 15, 99)
  tab.click("Back to the draft")
  tab
}

// Puts a whole draft in place, as another tab would.
pub fn store_draft(tab: BrowserTab, draft: Draft) { tab.store(:local, "draft", json.encode(draft)) }

pub fn set_figure(tab: BrowserTab, name: Str, figure: Str) {
  tab.type(name, figure)
  tab.press("enter")
}

pub fn set_place(tab: BrowserTab, degrees: Int, name: Str = "Place") {
  set_figure(tab, name, "{degrees.abs()}")
  tab.type("Side", if degrees < 0 { "left" } else { "right" })
}

// Makes "Zoë's picnic & pie #2" out of a new draft, by its figures.
pub fn make_picnic(tab: BrowserTab) {
  tab.type("Title", "Zoë's picnic & pie #2")
  tab.type("Dish", "Fish pie")
  tab.type("Owner", "Zora")
  tab.type("Stands on", "A tower")
  set_figure(tab, "Tower height", "3.0")
  set_place(tab, 80)
  set_figure(tab, "Limit", "11")
  tab.click("Add a lunch")
  tab.type("Dish", "Pizza")
  tab.type("Owner", "You")
  set_place(tab, -20, name: "Lamp place")
  set_figure(tab, "Lamp height", "8.0")
  tab.click("Add a spoke")
  set_place(tab, -120)
  set_figure(tab, "Open from", "2.0")
  set_figure(tab, "Open to", "7.0")
  tab.click("Add a tree")
  set_place(tab, 40)
  set_figure(tab, "Crown height", "2.0")
  set_figure(tab, "Crown radius", "1.0")
}

pub const added = "It's been copied, and added to your shared rounds."
pub const replaced = "It's been copied, and replaces your earlier version."

// Presses Share, and gives the address of the link that's shown and copied.
pub fn get_link(tab: BrowserTab, message: Str = added) -> Text {
  tab.click("Share")
  link = tab.value("Link")
  expect tab.copied() == link and tab.texts(css(".link-dialog [role=status]")) == [message]
  tab.click("Done")
  (site, fragment) = link.cut('#')
  expect site.starts_with("http") and site.ends_with("/")
  "/#{fragment else ""}"
}
