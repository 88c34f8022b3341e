// A vote may be entered ahead of time. It doesn't count until it has a ballot.
import test_tabs { BrowserTab, css, role }
import ../testing/four_reds { four_reds }
import ../testing/page { attendance_of, column_texts, download, open_with }

with test_tabs

// Records Q3 with no ballots, which leaves the tab on its page.
fn record_q3(tab: BrowserTab) {
  tab.click("Votes")
  tab.click("Record a vote on Roads Bill")
  tab.type("Question", "Q3")
  tab.type("Date", "2024-05-01")
  tab.click("Save")
}

test "a vote with no ballots is in no figure, and is listed behind none" {
  tab = open_with(four_reds(), "/")
  csv = download(tab, "Download the figures as CSV")
  record_q3(tab)
  expect attendance_of(tab, 0) == ["2 of 2", "2 of 2"]
  expect attendance_of(tab, 3) == ["1 of 1", "1 of 2"]
  tab.visit("/members/0?figure=attendance.0")
  expect tab.texts(role(:tab)) == ["Missed (0)", "Attended (2)", "Not counted (0)"]
  tab.visit("/")
  expect tab.texts(css(".absent > p, .absent li")) == ["No ranked member stands out."]
  expect tab.texts(css(".score")) == ["4–0 Carried"]
  expect download(tab, "Download the figures as CSV") == csv
}

test "it stays under its bill, and its page says that it doesn't count and has nobody absent" {
  tab = open_with(four_reds(), "/")
  record_q3(tab)
  expect tab.texts(css("main > .empty"))
    == ["No ballots are on record, so this vote doesn't count yet. Edit it to enter them."]
  expect not tab.screen().contains("Absent") and tab.count(css(".seat")) == 0
  tab.click("Earlier")
  expect tab.screen().contains("Absent") and tab.count(css(".seat")) == 4
  tab.click("Later")
  expect tab.texts(css("h1")) == ["Q3"]
  tab.click("Votes")
  expect tab.texts(css("article li")) == [
    "Q1 Mar 1, 2024 · 1 rebel Carried 2–1",
    "Q2 Apr 1, 2024 Carried 4–0",
    "Q3 May 1, 2024 No ballots 0–0",
  ]
}

test "its form shows nobody as absent until there's a ballot, unless they were marked so" {
  tab = open_with(four_reds(), "/")
  record_q3(tab)
  tab.click("Edit vote")
  pressed = css("dialog [aria-pressed=true]")
  expect tab.count(pressed) == 0
  tab.click("Ben: Absent")
  expect tab.texts(pressed) == ["Absent"]
  tab.click("Ann: Aye")
  expect tab.texts(pressed) == ["Aye", "Absent", "Absent", "Absent"]
}

test "its first ballot makes it count, and Undo takes that back" {
  tab = open_with(four_reds(), "/")
  record_q3(tab)
  tab.click("Edit vote")
  tab.click("Ann: Aye")
  tab.click("Save")
  expect tab.texts(css(".score")) == ["1–0 Carried"] and tab.count(css("main > .empty")) == 0
  tab.click("Members")
  expect column_texts(tab, 1) == ["Ann", "Ben", "Cy", "Dee"]
  expect column_texts(tab, 3) == ["3 of 3 100%", "2 of 3 66.7%", "2 of 3 66.7%", "1 of 2 50.0%"]
  tab.click("Undo")
  expect column_texts(tab, 3) == ["2 of 2 100%", "2 of 2 100%", "2 of 2 100%", "1 of 1 100%"]
  expect column_texts(tab, 5) == ["100%", "100%", "100%", "50.0%"]
}

test "a register whose only vote has no ballots says that none counts yet" {
  var register = four_reds()
  for id in [1, 2] { register.remove_vote(id) }
  tab = open_with(register, "/")
  record_q3(tab)
  tab.click("Overview")
  expect tab.texts(css("main h2")) == ["No vote counts yet"]
  tab.visit("/members/0")
  expect tab.is_visible("No vote counts yet.")
}
