// Sharing in a browser that may refuse to copy the link.
import test_tabs { css }
import ./sharing { Copier }
import ./testing/drafting { open_ticked_draft }
import ./testing/linking { added, shelf_of }

type GuardedClipboard { is_allowed: Bool = false, text: Text? = none }

GuardedClipboard is Copier {
  fn write(edit self, text: Str) -> Copier.write {
    if not @is_allowed { return :refused }
    @text = text
    :copied
  }
}

with test_tabs, Copier = GuardedClipboard {}

test "a link that can't be copied is still shown and listed, and Copy again only copies it" {
  set_time_limit(3m)
  tab = open_ticked_draft()
  tab.click("Share")
  link = tab.value("Link")
  expect link.contains("/#round=") and Copier.text is none
  expect tab.texts(css(".link-dialog [role=status]"))
    == ["This browser wouldn't copy it, so select it and copy it yourself."]
  expect shelf_of(tab) == ["My round 0"]

  Copier.is_allowed = true
  tab.click("Copy again")
  expect Copier.text == link and tab.texts(css(".link-dialog [role=status]")) == [added]
  tab.click("Done")
  expect shelf_of(tab) == ["My round 0"]
}
