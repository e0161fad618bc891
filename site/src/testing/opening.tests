// Opens the page for a test.
import test_tabs { BrowserTab, open_blank_tab }
import ../rules/rounds { rounds }

// Phones and tablets both ways up, desktops, and the windows on each side of a change of layout.
pub const screens = [
  (320, 568), (360, 640), (390, 800), (568, 320), (667, 375), (844, 390), (599, 1000), (600, 1000),
  (768, 1024), (820, 1100), (999, 699), (999, 700), (1000, 700), (1024, 768), (1360, 500),
  (1920, 1080),
]

// Reduced motion holds the station still until the throw, so the outside view is predictable.
pub fn open_at(address: Str, browser: Str = "tab", has_touch: Bool = false) -> BrowserTab {
  tab = open_blank_tab(browser: browser)
  tab.set_reduced_motion(true)
  tab.resize(1360, 800)
  if has_touch { tab.add_touch_screen() }
  tab.visit(address)
  tab.set_frame_rate(5)
  tab
}

pub fn open_round(name: Str = "Round 1: Next door", has_touch: Bool = false) -> BrowserTab {
  tab = open_at("/", has_touch: has_touch)
  tab.click(name)
  tab
}

// Saves one star in every round but these, and opens the first of them.
pub fn star_all_but(tab: BrowserTab, unstarred: [Int]) {
  var entries = List<Text>()
  for index, round in rounds {
    if not unstarred.has(index) { entries.push("\"{round.title}\": 1") }
  }

  tab.store(:local, "progress", "\{\"best\": \{{entries.join(", ")}}}")
  tab.reload()
  tab.set_frame_rate(2)
}
