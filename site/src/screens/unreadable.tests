// A saved register that can't be read is kept, and Method offers it for as long as it is.
import test_tabs { BrowserTab, css, open_blank_tab, open_tab }

with test_tabs

const offers = ".unreadable button"

fn open_stored(text: Str) -> BrowserTab {
  tab = open_blank_tab()
  tab.store(:local, "register", text)
  tab.visit("/method")
  tab
}

// Downloads each one that's offered, and returns their bytes.
fn offered(tab: BrowserTab) -> List<List<u8>> {
  earlier = tab.downloads().size
  for label in tab.texts(css(offers)) { tab.click(label) }
  tab.downloads()[earlier..].map(file => file.body)
}

fn save_a_change(tab: BrowserTab, minimum: Int) {
  tab.type("Votes needed to be ranked", "{minimum}")
  tab.click("Save settings")
}

test "an unreadable register can be downloaded as it was, even after a save and a reload" {
  text = each("\{broken", "", "\u{feff} É\r\n\u{0}🗳 \n")
  tab = open_stored(text)
  expect tab.value("Name of the parliament") == "Assembly of Vellmark (fictional)"
  expect tab.has_text(css("main > .alert"), "The unreadable one can be downloaded under Method")
  expect tab.texts(css(offers)) == ["Download the unreadable register"]
  expect offered(tab) == [text.bytes.list()]
  save_a_change(tab, 3)
  expect offered(tab) == [text.bytes.list()]
  tab.reload()
  expect tab.value("Votes needed to be ranked") == "3" and offered(tab) == [text.bytes.list()]
}

test "a browser that never had one isn't offered it" {
  tab = open_tab("/method")
  expect tab.count(css(".unreadable")) == 0
  save_a_change(tab, 3)
  tab.reload()
  expect tab.count(css(".unreadable")) == 0
}
