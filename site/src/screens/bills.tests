import test_tabs { css }
import ../testing/page { style_of }
import ../testing/small_parliament { open_small }

with test_tabs

test "a bill lists its votes, with their results and their rebels" {
  tab = open_small("/votes")
  expect tab.texts(css("article li")) == [
    "Vote 5 Jan 5, 2025 · 1 rebel Carried 4–2",
    "Vote 10 Jan 10, 2025 Lost 2–3",
    "Vote 15 Jan 15, 2025 Lost 2–3",
    "Vote 20 Jan 20, 2025 · 1 rebel Carried 3–1",
    "Vote 25 Jan 25, 2025 · 1 rebel Carried 5–1",
  ]
}

test "a bill can be added, found, renamed and removed" {
  tab = open_small("/votes")
  tab.click("Add a bill")
  tab.type("Title", "  ")
  expect tab.is_disabled("Save")
  tab.type("Title", "Canals Bill ")
  tab.press("enter")
  expect tab.texts(css("article h2")) == ["Canals Bill", "Roads Bill"]
  tab.type("Search bills", "canal")
  tab.click("Edit Canals Bill")
  tab.type("Title", "Canal Bill")
  tab.click("Save")
  expect tab.texts(css("article h2")) == ["Canal Bill"]
  tab.click("Edit Canal Bill")
  tab.click("Remove bill")
  expect tab.is_visible("No bill matches that.")
}

test "a bill that has votes can't be removed" {
  tab = open_small("/votes")
  tab.click("Edit Roads Bill")
  tab.click("Remove bill")
  expect tab.is_visible("This bill has votes. Remove those first.")
    and tab.count(css("article")) == 1
}

test "a vote's bar is divided as its ayes and noes were" {
  tab = open_small("/votes")
  expect style_of(tab, "article li:first-child .ayes") == "flex-grow: 4;"
  expect style_of(tab, "article li:first-child .noes") == "flex-grow: 2;"
}
