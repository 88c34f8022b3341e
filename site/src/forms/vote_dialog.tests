import test_tabs { BrowserTab, css }
import ../testing/page { column_texts, figures }
import ../testing/small_parliament { open_small }

with test_tabs

fn start_recording(day: Str) -> BrowserTab {
  tab = open_small("/votes")
  tab.click("Record a vote on Roads Bill")
  tab.type("Date", day)
  tab
}

test "a vote is recorded a party at a time, and goes into everyone's figures" {
  tab = start_recording("2025-01-28")
  for label in ["All Red: Aye", "All Blue: No", "Cat: No", "Fay: Absent"] { tab.click(label) }
  expect tab.texts(css(".total")) == ["Lost: 2 aye, 3 no"] and tab.is_disabled("Save")
  tab.type("Question", "Final passage")
  tab.click("Save")
  expect tab.texts(css("h1")) == ["Final passage"]
  expect column_texts(tab, 3) == ["Aye", "Aye", "No", "No", "No", "Absent", "Absent"]
  tab.click("Cat")
  expect figures(tab) == ["83.3%", "83.3%", "50.0%", "2"]
}

test "moving a new vote to a day when someone was away drops their ballot" {
  tab = start_recording("2025-01-28")
  tab.type("Question", "Final passage")
  tab.click("All Red: Aye")
  expect tab.is_visible("Bob: Aye")
  tab.type("Date", "2025-01-16")
  expect not tab.is_visible("Bob: Aye")
  tab.click("Save")
  expect tab.texts(css(".score")) == ["2–0 Carried"] and tab.count(css(".alert")) == 0
}

test "moving a saved vote sets a ballot aside, and it can then be deleted" {
  tab = open_small("/votes/110")
  tab.click("Edit vote")
  tab.type("Date", "2025-01-16")
  tab.click("Save")
  expect tab.count(css(".alert")) == 1
  tab.click("Edit vote")
  tab.click("Delete Bob's ballot")
  tab.click("Save")
  expect tab.count(css(".alert")) == 0
}

test "Escape asks before it discards ballots" {
  tab = start_recording("2025-01-28")
  tab.click("All Red: Aye")
  tab.press("escape")
  tab.click("Keep editing")
  expect tab.texts(css(".total")) == ["Carried: 3 aye, 0 no"]
  tab.click("Cancel")
  tab.click("Discard")
  expect tab.count(css("dialog")) == 0 and tab.count(css("article li")) == 5
}

test "a removed vote comes back with Undo" {
  tab = open_small("/votes/105")
  tab.click("Edit vote")
  tab.click("Remove vote")
  expect tab.address() == "/votes" and tab.count(css("article li")) == 4
  tab.click("Undo")
  expect tab.count(css("article li")) == 5
}

test "Back asks before it discards ballots" {
  tab = open_small("/")
  tab.click("Votes")
  tab.click("Record a vote on Roads Bill")
  tab.type("Date", "2025-01-28")
  tab.click("All Red: Aye")
  tab.back()
  expect tab.address() == "/votes" and tab.texts(css(".total")) == ["Carried: 3 aye, 0 no"]
}
