// Reads back what the page says about a round.
import test_tabs { BrowserTab, css }

pub fn expect_round(tab: BrowserTab, title: Str, throws: Str) {
  expect tab.texts(css("h2")) == [title]
  expect tab.texts(css(".tally")).map(tally => tally.cut('.').0) == ["{throws} so far"]
}

pub fn readings(tab: BrowserTab) -> List<Text> { tab.texts(css(".reading")) }

pub fn order_notes(tab: BrowserTab) -> List<Text> { tab.texts(css(".ticket small")) }

// Each contact's number, words and time, as they're listed under the inside view.
pub fn contact_lines(tab: BrowserTab) -> List<Text> { tab.texts(css(".inside .contacts li")) }

pub fn total(tab: BrowserTab) -> List<Text> { tab.texts(css(".total")) }
