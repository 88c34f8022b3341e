// A form that's left open mustn't save its old values over what another tab has saved since.
import test_tabs { BrowserTab, css, open_tab }
import ../testing/page { stored }
import ../testing/small_parliament { open_small }

with test_tabs

fn warnings(tab: BrowserTab) -> List<Text> { tab.texts(css(".toast[data-kind=warning]")) }

test "correcting a ballot doesn't undo another tab's correction of the vote's date" {
  first = open_small("/votes/105")
  second = open_tab("/votes/105")
  for tab in [first, second] { tab.click("Edit vote") }
  second.type("Date", "2025-01-13")
  second.click("Save")
  first.click("Ann: No")
  first.click("Save")
  expect second.texts(css("main hgroup")) == ["Vote 5 Roads Bill · January 13, 2025"]
  expect warnings(first).size == 1 and first.count(css("dialog")) == 1
}

test "a member's form doesn't rename whoever has their id in a register that's opened meanwhile" {
  first = open_small("/members/3")
  first.click("Edit member")
  first.type("Constituency", "Docks")
  second = open_tab("/method")
  second.click("Restore the fictional parliament")
  second.click("Replace")
  first.click("Save")
  second.visit("/members/3")
  expect second.texts(css("main hgroup")) == ["Hanne Brandt Harbor Labor · Saltmarket"]
}

test "no form saves over another tab's edit, or removes its record, until it's opened again" {
  (path, edit_button, theirs, mine, remove_button) = each(
    ("/members/3", "Edit member", "Constituency", "Name", "Remove member"),
    ("/votes", "Edit Roads Bill", "What it would do", "Title", "Remove bill"),
    ("/votes/105", "Edit vote", "Question", "Question", "Remove vote"),
    ("/parties", "Edit Red", "", "Name", "Remove party"),
  )
  first = open_small(path)
  second = open_tab(path)
  for tab in [first, second] { tab.click(edit_button) }
  if theirs.is_empty() { second.click("teal") } else { second.type(theirs, "Theirs") }
  second.click("Save")
  before = stored(second)

  first.type(mine, "Mine")
  first.click(each("Save", remove_button))
  expect stored(first) == before
  expect first.has_text(css(".toast"), "changed in another tab") and first.value(mine) == "Mine"

  first.click("Cancel")
  first.click(edit_button)
  first.type(mine, "Mine")
  first.click("Save")
  expect (stored(second) else "").contains("Mine")
}

test "what's typed in the settings isn't dropped because another tab saves them" {
  (first, second) = (open_small("/method"), open_tab("/method"))
  first.type("Name of the parliament", "Mine")
  second.type("Votes needed to be ranked", "4")
  second.click("Save settings")
  before = stored(second)
  first.click("Save settings")
  expect stored(first) == before and warnings(first).size == 1
  expect first.value("Name of the parliament") == "Mine"

  first.click("Start again")
  expect first.value("Votes needed to be ranked") == "4"
  first.type("Name of the parliament", "Mine")
  first.click("Save settings")
  expect second.value("Name of the parliament") == "Mine"
}

test "the settings follow this tab's own Undo, even if something has been typed in them" {
  tab = open_small("/method")
  tab.type("Votes needed to be ranked", "4")
  tab.click("Save settings")
  tab.type("Name of the parliament", "Mine")
  tab.click("Undo")
  expect tab.value("Votes needed to be ranked") == "3" and tab.count(css("form .alert")) == 0
}
