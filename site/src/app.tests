import test_tabs { css, open_tab }

with test_tabs

test "the page opens on the first round, and any other can be chosen" {
  tab = open_tab("/")
  expect tab.texts(css("h2")) == ["Next door"]
  tab.click("Round 9: Boomerang")
  expect tab.texts(css("h2")) == ["Boomerang"] and tab.is_visible("Round 9 of 12")
  expect tab.texts(css("[aria-current=step]")) == ["9"]
}
