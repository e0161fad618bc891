// Makes links, shares drafts, and reads and removes the shared rounds.
import json
import test_tabs { BrowserTab, css }
import ../rules/aim { Aim }
import ../rules/challenge { seal }
import ../rules/design { Design }
import ../rules/draft { Draft, first_draft }
import ../rules/samples { lob }

pub fn link_to(design: Design, throws: List<Aim?>) -> Text {
  "/#{seal(json.encode(Draft { design, throws }))}"
}

// The link that a new draft gives under this title, once it's ticked.
pub fn soup_link(title: Str) -> Text { link_to(Design { ..first_draft.design, title }, [lob]) }

pub const added = "It's been copied, and added to your shared rounds."
pub const replaced = "It's been copied, and replaces your earlier version."

// Presses Share, and gives the address of the link that's shown and copied.
pub fn get_link(tab: BrowserTab, message: Str = added) -> Text {
  tab.click("Share")
  link = tab.value("Link")
  expect tab.copied() == link and tab.texts(css(".link-dialog [role=status]")) == [message]
  tab.click("Done")
  (site, fragment) = link.cut('#')
  expect site.starts_with("http") and site.ends_with("/")
  "/#{fragment else ""}"
}

// Each shared round's title and stars, with a mark on the one that's chosen.
pub fn shelf_of(tab: BrowserTab) -> List<Text> {
  var rows = List<Text>()
  for index, title in tab.texts(css(".shelf bdi")) {
    row = ".shelf li:nth-child({index + 1})"
    mark = if tab.count(css("{row} [aria-current=step]")) == 1 { "> " } else { "" }
    rows.push("{mark}{title} {tab.count(css("{row} .earned"))}")
  }

  rows
}

pub fn remove(tab: BrowserTab, round: Str, answer: Str = "Remove") {
  tab.click("Remove shared round {round}")
  tab.click(css("dialog button", text: answer))
}
