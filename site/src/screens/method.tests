import json
import test_tabs { BrowserTab, css, open_blank_tab, open_tab }
import ../fixture { column_texts, open_small, small_parliament }

with test_tabs

fn open_file(tab: BrowserTab, text: Str) {
  tab.add_file("chosen.json", "application/json", text.bytes)
  tab.type("Open a register", "chosen.json")
}

test "the number of votes that it takes to be ranked can be changed, but not to none" {
  tab = open_small("/method")
  tab.type("Votes needed to be ranked", "0")
  tab.click("Save settings")
  expect tab.is_disabled("Undo")
  tab.type("Votes needed to be ranked", "2")
  tab.click("Save settings")
  tab.click("Members")
  expect column_texts(tab, 4) == ["1st", "1st", "1st", "1st", "1st", "6th", "7th"]
}

test "a downloaded register opens in another browser" {
  tab = open_small("/method")
  tab.click("Download the register")
  other = open_tab("/method", browser: "colleague")
  open_file(other, tab.downloads()[0].text())
  other.click("Replace")
  expect other.value("Name of the parliament") == "Test Assembly"
  expect other.stored(:local, "register") == json.encode(small_parliament())
}

test "a file that isn't a sound register changes nothing" {
  tab = open_small("/method")
  for text in ["", "[1, 2]", json.encode(small_parliament()).replace(`"bill":50`, `"bill":51`)] {
    open_file(tab, text)
    expect tab.has_text(css(".alert"), "That file isn't a register") and tab.is_disabled("Undo")
  }
}

test "starting over asks first, and can be undone" {
  tab = open_small("/method")
  tab.click("Start an empty register")
  tab.click("Cancel")
  expect tab.value("Name of the parliament") == "Test Assembly"
  tab.click("Start an empty register")
  tab.click("Replace")
  expect tab.value("Name of the parliament") == "Our parliament"
  tab.click("Undo")
  expect tab.stored(:local, "register") == json.encode(small_parliament())
}

test "the spreadsheet has everyone's counts" {
  tab = open_small("/method")
  tab.click("Download the figures as CSV")
  expect tab.downloads()[0].text().lines()[1..] == [
    "Ann,,Red,5,5,1,4,0,1",
    "Bob,,Red,3,3,1,2,0,",
    "Cat,,Red,5,4,5,2,1,4",
    "Dan,,Blue,5,5,1,3,1,3",
    "Eve,,Blue,5,5,1,5,0,1",
    "Fay,,Blue,2,2,,1,1,",
    "Gus,,Independent,5,3,6,0,0,",
  ]
}

test "a saved register that can't be read isn't passed over in silence" {
  tab = open_blank_tab()
  tab.store(:local, "register", "damaged")
  tab.visit("/")
  expect tab.has_text(css(".alert"), "can't be read")
}
