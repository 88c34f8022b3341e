// Another tab changes the record that a form edits. The form mustn't save its old values over that.
import json
import test_tabs { BrowserTab, css, open_tab }
import ../rules/register { Bill }
import ../testing/page {
  add_bill, attendance_of, preview_merge, restore_fiction, save_merge, store, stored,
}
import ../testing/small_parliament { defection, open_small, small_parliament }
import ../testing/split_register { ben, benjamin, edit_q2, open_split, record_q5, split_register }

with test_tabs

fn warnings(tab: BrowserTab) -> List<Text> { tab.texts(css(".toast[data-kind=warning]")) }

test "correcting a ballot doesn't undo another tab's correction of the vote's date" {
  first = open_small("/votes/105")
  second = open_tab("/votes/105")
  for tab in [first, second] { tab.click("Edit vote") }
  second.type("Date", "2025-01-13")
  second.click("Save")
  first.click("Ann: No")
  first.click("Save")
  expect second.texts(css("main hgroup")) == ["Vote 5 Roads Bill · January 13, 2025"]
  expect warnings(first).size == 1 and first.count(css("dialog")) == 1
}

test "a member's form doesn't rename whoever has their id in a register that's opened meanwhile" {
  first = open_small("/members/3")
  first.click("Edit member")
  first.type("Constituency", "Docks")
  second = open_tab("/")
  restore_fiction(second)
  first.click("Save")
  second.visit("/members/3")
  expect second.texts(css("main hgroup")) == ["Hanne Brandt Harbor Labor · Saltmarket"]
}

test "no form saves over another tab's edit, or removes its record, until it's opened again" {
  (path, edit_button, theirs, mine, remove_button) = each(
    ("/members/3", "Edit member", "Constituency", "Name", "Remove member"),
    ("/votes", "Edit Roads Bill", "What it would do", "Title", "Remove bill"),
    ("/votes/105", "Edit vote", "Question", "Question", "Remove vote"),
    ("/parties", "Edit Red", "", "Name", "Remove party"),
  )
  first = open_small(path)
  second = open_tab(path)
  for tab in [first, second] { tab.click(edit_button) }
  if theirs.is_empty() { second.click("teal") } else { second.type(theirs, "Theirs") }
  second.click("Save")
  before = stored(second)

  first.type(mine, "Mine")
  first.click(each("Save", remove_button))
  expect stored(first) == before
  expect first.has_text(css(".toast"), "changed in another tab") and first.value(mine) == "Mine"

  first.click("Cancel")
  first.click(edit_button)
  first.type(mine, "Mine")
  first.click("Save")
  expect (stored(second) else "").contains("Mine")
}

test "what's typed in the settings isn't dropped because another tab saves them" {
  (first, second) = (open_small("/method"), open_tab("/method"))
  first.type("Name of the parliament", "Mine")
  second.type("Votes needed to be ranked", "4")
  second.click("Save settings")
  before = stored(second)
  first.click("Save settings")
  expect stored(first) == before and warnings(first).size == 1
  expect first.value("Name of the parliament") == "Mine"

  first.click("Start again")
  expect first.value("Votes needed to be ranked") == "4"
  first.type("Name of the parliament", "Mine")
  first.click("Save settings")
  expect second.value("Name of the parliament") == "Mine"
}

test "two tabs keep each other's corrections, and neither corrects a date that has gone" {
  first = open_small("/members/3")
  second = open_tab("/members/3")
  first.click("Add a leave")
  first.type("First day", "2025-01-30")
  second.click(defection)
  second.type("First day", "2025-01-16")
  second.click("Save")
  first.click("Save")
  expect second.count(css(".dates li")) == 4 and second.is_disabled("Undo")

  for tab in [first, second] {
    tab.click("Correct Blue: From Jan 16, 2025")
    tab.type("First day", "2025-01-2{tab.number}")
  }

  first.click("Save")
  expect second.has_text(css("dialog .alert"), "changed in another tab")
    and second.is_disabled("Save")
}

test "two tabs can correct different ballots in one vote" {
  first = open_small("/votes/105")
  second = open_tab("/votes/105")
  for tab in [first, second] { tab.click("Edit vote") }
  first.click("Ann: No")
  second.click("Gus: No")
  for tab in [first, second] { tab.click("Save") }
  expect first.texts(css(".score")) == ["2–4 Lost"]
}

test "a ballot is still saved if another tab corrects someone else's" {
  (first, second) = (open_split(), open_tab("/"))
  edit_q2(first, "Eva Oak: No")
  edit_q2(second, "Cy Ash: No")
  for tab in [second, first] { tab.click("Save") }
  expect first.texts(css(".score")) == ["1–3 Lost"]
}

test "a ballot that this tab hasn't heard of isn't put back as it was" {
  tab = open_small("/votes/105")
  tab.click("Edit vote")
  tab.click("Ann: No")
  var theirs = small_parliament()
  theirs.set_ballot(105, 6, :no)
  store(tab, json.encode(theirs), is_heard: false)
  tab.click("Save")
  expect tab.texts(css(".score")) == ["2–4 Lost"]
}

test "two tabs that merge the same pair each way don't lose both members" {
  (first, second) = (open_split(), open_tab("/"))
  preview_merge(first, ben, "Benjamin Roy of South")
  preview_merge(second, benjamin, "Ben Roy of South")
  save_merge(first)
  expect second.count(css("dialog")) == 0 and second.is_visible("There's no such member")
  expect attendance_of(second, ben)[0] == "4 of 4"
}

test "a new vote opens on its own page, though another tab has added one meanwhile" {
  tab = open_split()
  record_q5(tab, ["Cy Ash: Aye"])
  if each(true, false) {
    other = open_tab("/votes")
    other.click("Record a vote on Roads")
    other.type("Question", "Q6")
    other.type("Date", "2024-09-03")
    other.click("Di Elm: No")
    other.click("Save")
  } else {
    q6 = "Date,Bill,Question,Member,Ballot\n2024-09-03,Roads,Q6,Di Elm,no"
    store(tab, json.encode(split_register([q6])), is_heard: false)
  }

  tab.click("Save")
  expect tab.texts(css("h1, .score")) == ["Q5", "1–0 Carried"]
  tab.click("Later")
  expect tab.texts(css("h1, .score")) == ["Q6", "0–1 Lost"]
}

test "a new bill doesn't take the place of one that this tab hasn't heard of" {
  tab = open_small("/votes")
  var theirs = small_parliament()
  theirs.put_bill(Bill { id: 51, title: "Docks Bill" })
  store(tab, json.encode(theirs), is_heard: false)
  add_bill(tab, "Canals Bill")
  expect stored(tab) == json.encode(theirs)
  expect tab.is_visible("This has been changed in another tab. Close it and open it again.")
}
