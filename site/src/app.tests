import test_tabs { css, open_tab }

with test_tabs

test "the page opens on the first round, and any other can be chosen" {
  tab = open_tab("/")
  expect tab.texts(css("h2")) == ["Next door"]
  tab.click("Round 9: Boomerang")
  expect tab.texts(css("h2")) == ["Boomerang"] and tab.is_visible("Round 9 of 12")
  expect tab.texts(css("[aria-current=step] .number")) == ["9"]
}

test "each order says whose it is and how fast it may arrive, and one is chosen at a time" {
  tab = open_tab("/")
  tab.click("Round 12: Rush hour")
  expect tab.texts(css(".ticket strong"))
    == ["Salad for Odile", "Fish pie for Zora", "Croissant for Wen", "Pizza for you"]
  expect tab.texts(css(".ticket small")) == [
    "Catches up to 7.0 m/s",
    "Catches up to 9.0 m/s",
    "Catches up to 14.0 m/s",
    "Via lamp, up to 11.0 m/s",
  ]

  tab.click(css(".ticket strong", text: "Pizza for you"))
  expect tab.texts(css("[aria-pressed=true] strong")) == ["Pizza for you"]
  tab.click("Round 1: Next door")
  expect tab.texts(css("[aria-pressed=true] strong")) == ["Miso soup for Mina"]
}

test "turning the sound off is remembered" {
  tab = open_tab("/")
  tab.click("Turn sound off")
  tab.reload()
  tab.click("Turn sound on")
  expect tab.is_visible("Turn sound off")
}

test "random clicking breaks nothing" {
  set_time_limit(120s)
  tab = open_tab("/")
  tab.set_frame_rate(2)
  tab.run_random_steps(60)
}

test "the help covers the dotted arc, and making, sharing and removing a round" {
  tab = open_tab("/")
  tab.click("How to play")
  for words in ["thin dotted arc", "Make a round", "Try it", "Share", "Opening a link", "Remove"] {
    expect tab.has_text(css(".help"), words)
  }
}

test "the help says that sharing again replaces only an unplayed version" {
  tab = open_tab("/")
  tab.click("How to play")
  expect tab.has_text(css(".help"), "Sharing again replaces the version that you last shared")
  expect tab.has_text(css(".help"), "has no stars and no throw in an unfinished go")
}
