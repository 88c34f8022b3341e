// Another tab changes the register under a preview. The preview follows it, and an import or a
// merge isn't saved over a change that it hasn't heard of.
import json
import test_tabs { css, open_tab }
import ../importing/examples { example_of }
import ../testing/imports { five_members, imported, two_votes }
import ../testing/page {
  add_leave, attendance_of, figures, open_with, preview_import, preview_merge, save_merge, shown,
  store, stored,
}
import ../testing/small_parliament { defection, open_small }
import ../testing/split_register { ben, benjamin, open_split, split_members }

with test_tabs

test "a correction's preview follows another tab's change, and what's saved is what it then showed" {
  first = open_small("/members/3")
  first.click(defection)
  first.type("First day", "2025-01-16")
  expect first.texts(css(".effect summary"))[0]
    == "Dan Rebellions 1 → 2 Loyalty 75.0% (3 of 4) → 50.0% (2 of 4) Loyalty rank 3rd → 4th"

  second = open_tab("/votes/105")
  second.click("Edit vote")
  second.click("Dan: Absent")
  second.click("Save")
  expect first.texts(css(".effect summary"))[0]
    == "Dan Rebellions 1 → 2 Loyalty 66.7% (2 of 3) → 33.3% (1 of 3) Loyalty rank 3rd → 4th"
  first.click("Save")
  expect figures(first) == ["80.0%", "80.0%", "33.3%", "2"]
  expect first.texts(css(".stats dd + dd"))[2] == "1 of 3 votes · 4th"
}

test "a correction's preview keeps each member's own figures when another tab reorders or removes them" {
  tab = open_small("/members/3")
  tab.click(defection)
  tab.type("First day", "2025-01-10")

  other = open_tab("/members/0")
  other.click("Edit member")
  other.type("Name", "Zoe")
  other.click("Save")
  expect tab.texts(css(".effect summary"))[2..] == [
    "Cat Rebellions 1 → 2 Loyalty 66.7% (2 of 3) → 50.0% (2 of 4) Loyalty rank 4th → 5th",
    "Zoe Loyalty 100% (4 of 4) → 100% (5 of 5)",
  ]

  other.visit("/members/3")
  other.click("Edit member")
  other.click("Remove member")
  expect tab.is_visible("There's no such member")
}

test "an import's preview follows another tab's change" {
  (first, second) = (open_with(imported([five_members]), "/votes"), open_tab("/votes"))
  for tab in [first, second] { preview_import(tab, two_votes) }
  second.click("Save")
  expect shown(first, "h3") == ["Nothing would change"] and first.is_disabled("Save")
}

test "an import isn't saved over a change that its preview hasn't heard of" {
  tab = open_with(imported([five_members]), "/votes")
  preview_import(tab, two_votes)
  theirs = json.encode(imported([five_members, example_of(:members)]))
  store(tab, theirs, is_heard: false)
  tab.click("Save")
  expect tab.has_text(css(".toast"), "changed in another tab") and stored(tab) == theirs
}

test "a merge's preview follows another tab's change, which the merge then keeps" {
  (first, second) = (open_split(), open_tab("/"))
  preview_merge(first, ben, "Benjamin Roy of South")
  add_leave(second, benjamin, "2024-08-01", "2024-08-01", "Surgery")
  expect shown(first, ".stats dd + dd")[0] == "3 of 3 votes · 1st"
  save_merge(first)
  expect attendance_of(second, ben)[0] == "3 of 3"
}

test "a merge's refusal follows another tab's change too" {
  (first, second) = (open_split(), open_tab("/votes/1"))
  preview_merge(first, ben, "Di Elm of East")
  second.click("Edit vote")
  second.click("Remove vote")
  expect shown(first, "tbody tr") == ["Roads: Q2, Apr 15, 2024 Aye No"]
}

test "a merge isn't saved over a change that its preview hasn't heard of" {
  tab = open_split()
  preview_merge(tab, ben, "Benjamin Roy of South")
  theirs = json.encode(imported([split_members]))
  store(tab, theirs, is_heard: false)
  tab.click("Save")
  expect tab.has_text(css(".toast"), "changed in another tab") and stored(tab) == theirs
}
