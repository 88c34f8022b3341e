import json
import test_tabs { BrowserTab, css, open_tab }
import ../rules/member { Leave }
import ../testing/builders { days }
import ../testing/four_reds { four_reds }
import ../testing/page {
  add_leave, column_texts, download, figures, open_stored, open_with, stored,
}
import ../testing/small_parliament { open_small, small_parliament }

with test_tabs

fn open_file(tab: BrowserTab, text: Str) {
  tab.add_file("chosen.json", "application/json", text.bytes)
  tab.type("Open a register", "chosen.json")
}

test "the number of votes that it takes to be ranked can be changed, but not to none" {
  tab = open_small("/method")
  tab.type("Votes needed to be ranked", "0")
  tab.click("Save settings")
  expect tab.is_disabled("Undo")
  tab.type("Votes needed to be ranked", "2")
  tab.click("Save settings")
  tab.click("Members")
  expect column_texts(tab, 4) == ["1st", "1st", "1st", "1st", "1st", "6th", "7th"]
}

test "a downloaded register opens in another browser" {
  tab = open_small("/method")
  other = open_tab("/method", browser: "colleague")
  open_file(other, download(tab, "Download the register"))
  other.click("Replace")
  expect other.value("Name of the parliament") == "Test Assembly"
  expect stored(other) == json.encode(small_parliament())
}

test "a file that isn't a sound register changes nothing" {
  tab = open_small("/method")
  for text in ["", "[1, 2]", json.encode(small_parliament()).replace(`"bill":50`, `"bill":51`)] {
    open_file(tab, text)
    expect tab.has_text(css(".alert"), "That file isn't a register") and tab.is_disabled("Undo")
  }
}

test "a file with an unknown field is refused by that field's name, and changes nothing" {
  tab = open_with(four_reds(), "/")
  add_leave(tab, 1, "2024-03-01", "2024-03-01")
  before = stored(tab)
  tab.visit("/method")
  file = download(tab, "Download the register")
  for (good, bad, name) in [
    (`"leaves":[{`, `"leave":[{`, "leave"),
    (`"first":"2024-03-15"`, `"first":"2024-03-15","end":"2024-03-20"`, "end"),
  ] {
    open_file(tab, file.replace(good, bad))
    expect tab.count(css("dialog")) == 0 and tab.has_text(css(".alert"), "“{name}”")
    expect stored(tab) == before and tab.is_disabled("Undo")
  }

  open_file(tab, file)
  tab.click("Replace")
  expect stored(tab) == before and tab.count(css(".alert")) == 0
}

// Opens a file in which Bob has his term twice, and a second leave inside his first.
fn open_overlaps() -> BrowserTab {
  var register = small_parliament()
  var bob = copy (register.members.get(1) else panic("Bob is member 1"))
  bob.terms.push(days(1, 31))
  bob.leaves.push(Leave { period: days(20, 20), reason: "Away" })
  register.put_member(bob)

  tab = open_small("/method")
  open_file(tab, json.encode(register))
  tab.click("Replace")
  tab.visit("/members/1")
  tab
}

test "a file may have terms or leaves that overlap, and no vote counts twice" {
  tab = open_overlaps()
  expect tab.count(css(".dates li")) == 5
  expect tab.texts(css(".stats dd + dd"))[..3]
    == ["3 of 3 votes · 1st", "3 of 5 votes", "2 of 2 votes · Unranked"]
}

test "a term that's there twice can be corrected once either copy is removed" {
  tab = open_overlaps()
  first_term = css(".dates li:first-child button")
  tab.click(first_term)
  tab.type("Last day, if known", "2025-01-24")
  expect tab.texts(css("dialog .alert")) == ["That overlaps another of this member's terms."]
  tab.click("Remove…")
  expect tab.texts(css("dialog h3")) == ["Nobody's figures change"]
  tab.click("Remove")
  expect tab.count(css(".dates li")) == 4

  tab.click(first_term)
  tab.type("Last day, if known", "2025-01-24")
  tab.click("Save")
  expect figures(tab) == ["100%", "40.0%", "100%", "0"]
}

test "starting over asks first, and can be undone" {
  tab = open_small("/method")
  tab.click("Start an empty register")
  tab.click("Cancel")
  expect tab.value("Name of the parliament") == "Test Assembly"
  tab.click("Start an empty register")
  tab.click("Replace")
  expect tab.value("Name of the parliament") == "Our parliament"
  tab.click("Undo")
  expect stored(tab) == json.encode(small_parliament())
}

test "the spreadsheet has everyone's counts" {
  tab = open_small("/method")
  expect download(tab, "Download the figures as CSV").lines()[1..] == [
    "Ann,,Red,5,5,1,4,0,1",
    "Bob,,Red,3,3,1,2,0,",
    "Cat,,Red,5,4,5,2,1,4",
    "Dan,,Blue,5,5,1,3,1,3",
    "Eve,,Blue,5,5,1,5,0,1",
    "Fay,,Blue,2,2,,1,1,",
    "Gus,,Independent,5,3,6,0,0,",
  ]
}

test "a saved register that can't be read isn't passed over in silence" {
  tab = open_stored("damaged", "/")
  expect tab.has_text(css(".alert"), "can't be read")
}

test "Undo brings a replaced register back for just as long as the dialog says" {
  tab = open_small("/method")
  tab.click("Start an empty register")
  promise = tab.texts(css("dialog p"))[0]
  tab.click("Replace")
  changes = each(49, 50)
  for minimum in 11..11 + changes {
    tab.type("Votes needed to be ranked", "{minimum}")
    tab.click("Save settings")
  }

  while tab.is_enabled("Undo") { tab.click("Undo") }
  expect (tab.value("Name of the parliament") == "Test Assembly") == (changes < 50)
  expect promise.contains("50 more changes") and promise.contains("another tab")
}

test "the settings follow this tab's own Undo, even if something has been typed in them" {
  tab = open_small("/method")
  tab.type("Votes needed to be ranked", "4")
  tab.click("Save settings")
  tab.type("Name of the parliament", "Mine")
  tab.click("Undo")
  expect tab.value("Votes needed to be ranked") == "3" and tab.count(css("form .alert")) == 0
}
