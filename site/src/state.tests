import test_tabs { BrowserTab, css, open_tab }
import ./fixture { open_small }

with test_tabs

fn add_bill(tab: BrowserTab, title: Str) {
  tab.click("Add a bill")
  tab.type("Title", title)
  tab.click("Save")
}

fn shown_bills(tab: BrowserTab) -> List<Text> { tab.texts(css("article h2")).sorted() }

test "Undo in a tab that couldn't save leaves another tab's work alone" {
  first = open_small("/votes")
  second = open_tab("/votes")
  first.set_storage_full(true)
  add_bill(first, "Canals Bill")
  first.set_storage_full(false)
  add_bill(second, "Docks Bill")
  first.click("Undo")
  expect shown_bills(first) == ["Roads Bill"]
  expect shown_bills(second) == ["Docks Bill", "Roads Bill"]
}
