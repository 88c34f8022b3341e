import json
import test_tabs { css }
import ../testing/page { figures, stored }
import ../testing/small_parliament { defection, open_small, small_parliament }

with test_tabs

test "a corrected date changes the figures, lasts after a reload and can be undone" {
  tab = open_small("/members/3")
  tab.click(defection)
  expect tab.is_disabled("Save")
  tab.type("First day", "2025-01-16")
  tab.click("Save")
  expect figures(tab) == ["100%", "100%", "50.0%", "2"]
  tab.click("Undo")
  expect figures(tab) == ["100%", "100%", "75.0%", "1"] and tab.is_disabled("Undo")
  tab.click("Redo")
  tab.reload()
  expect figures(tab) == ["100%", "100%", "50.0%", "2"]
}

test "a correction that's canceled leaves nothing behind" {
  tab = open_small("/members/3")
  tab.click(defection)
  tab.type("First day", "2025-01-16")
  tab.press("escape")
  expect figures(tab) == ["100%", "100%", "75.0%", "1"]
  tab.click(defection)
  expect tab.value("First day") == "2025-01-12"
}

test "a leave excuses an absence, once its dates make sense" {
  tab = open_small("/members/2")
  tab.click("Add a leave")
  tab.type("First day", "2025-01-20")
  tab.type("Last day, if known", "2025-01-19")
  expect tab.texts(css("dialog .alert")) == ["The last day can't come before the first."]
  expect tab.is_disabled("Save")
  tab.type("Last day, if known", "2025-01-20")
  tab.click("Save")
  expect figures(tab) == ["100%", "80.0%", "66.7%", "1"]
}

test "a leave's reason can be corrected by itself, which changes nobody's figures" {
  tab = open_small("/members/1")
  tab.click("Correct Ill: Jan 15, 2025 to Jan 20, 2025")
  tab.type("Reason", "Ill ")
  expect tab.is_disabled("Save") and tab.count(css("dialog h3")) == 0
  tab.type("Reason", "Surgery")
  expect tab.texts(css("dialog h3")) == ["Nobody's figures change"]
  tab.click("Save")
  expect tab.texts(css(".dates li > div"))[2] == "Surgery Jan 15, 2025 to Jan 20, 2025"
}

test "removing a leave makes its votes count again" {
  tab = open_small("/members/1")
  tab.click("Correct Ill: Jan 15, 2025 to Jan 20, 2025")
  tab.click("Remove…")
  tab.click("Remove")
  expect figures(tab)[0] == "60.0%"
}

test "a member who leaves their party can't rebel against it" {
  tab = open_small("/members/3")
  tab.click("Add a membership")
  tab.type("Party", "Independent")
  tab.type("First day", "2025-01-12")
  expect tab.has_text(css("dialog .alert"), "begins on that day")
  tab.type("First day", "2025-01-25")
  tab.click("Save")
  expect figures(tab) == ["100%", "100%", "100%", "0"]
}

test "a save that the browser refuses isn't called saved" {
  tab = open_small("/members/3")
  tab.set_storage_full(true)
  tab.click(defection)
  tab.type("First day", "2025-01-16")
  tab.click("Save")
  expect tab.count(css(".toast[data-kind=success]")) == 0
  expect tab.is_visible("Your changes couldn't be saved on this device.")
}

test "saving a correction changes that date in storage, and not one other byte" {
  before = json.encode(small_parliament())
  (term, leave) =
    ("Term of office: Jan 18, 2025 to Jan 31, 2025", "Ill: Jan 15, 2025 to Jan 20, 2025")
  for (member, button, field, name, was, now) in [
    (3, defection, "First day", "since", "2025-01-12", "2025-01-16"),
    (5, "Correct {term}", "First day", "first", "2025-01-18", "2025-01-09"),
    (1, "Correct {leave}", "Last day, if known", "last", "2025-01-20", "2025-01-19"),
  ] {
    tab = open_small("/members/{member}")
    tab.click(button)
    tab.type(field, now)
    expect stored(tab) == before
    tab.click("Save")
    expect stored(tab) != before
    expect stored(tab) == before.replace("\"{name}\":\"{was}\"", "\"{name}\":\"{now}\"")
    tab.close()
  }
}
