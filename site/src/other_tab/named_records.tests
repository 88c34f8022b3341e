// Another tab changes a member, a bill or a party that a form names. What's entered is saved for
// the one that it was entered for, or the save is refused.
import json
import test_tabs { BrowserTab, css, open_tab }
import ../sample/sample { vellmark }
import ../testing/page {
  add_leave, download, preview_merge, restore_fiction, shown, stored, stored_register,
}
import ../testing/small_parliament { open_small }
import ../testing/split_register { ben, benjamin, cy, edit_q2, eva, open_split, record_q5 }

with test_tabs

fn replace_eva(tab: BrowserTab, name: Str, constituency: Str) {
  tab.visit("/members/{eva}")
  tab.click("Edit member")
  tab.click("Remove member")
  tab.click("Add a member")
  tab.type("Name", name)
  tab.type("Constituency", constituency)
  tab.type("First day in office", "2024-01-01")
  tab.type("Party", "Red")
  tab.click("Save")
}

// Tries to save, which has to change nothing and leave the form open. Returns the reason.
fn refusal(tab: BrowserTab) -> Text {
  before = stored(tab)
  if tab.is_enabled("Save") { tab.click("Save") }
  expect stored(tab) == before and tab.count(css("dialog")) == 1
  expect tab.count(css(".toast[data-kind=success]")) == 0
  tab.texts(css("dialog [role=alert], .toast")).join(" ")
}

test "a removed member's ballot doesn't go to whoever is added next" {
  (first, second) = (open_split(), open_tab("/"))
  edit_q2(first, "Eva Oak: No")
  replace_eva(second, "Zed Fox", "Vale")
  expect refusal(first).contains("Eva Oak")
  expect first.attribute("Zed Fox: Absent", "aria-pressed") == "true"
  second.visit("/votes/2")
  expect second.texts(css(".score")) == ["2–1 Carried"]
  expect second.texts(css("tbody tr")).has("Zed Fox Red Absent Absent")
}

test "a ballot isn't dropped because another tab merges its member" {
  (first, second) = (open_split(), open_tab("/"))
  record_q5(first, ["Benjamin Roy: Aye", "Cy Ash: Aye", "Di Elm: No"])
  preview_merge(second, ben, "Benjamin Roy of South")
  second.click("Save")
  expect refusal(first).contains("Benjamin Roy")
  first.click("Cancel")
  first.click("Discard")
  record_q5(first, ["Ben Roy: Aye", "Cy Ash: Aye", "Di Elm: No"])
  first.click("Save")
  expect first.texts(css(".score")) == ["2–1 Carried"]
}

test "a leave isn't saved in a register that's opened meanwhile" {
  (first, second) = (open_split(), open_tab("/"))
  first.click("Ben Roy")
  first.click("Add a leave")
  first.type("First day", "2025-01-01")
  first.type("Last day, if known", "2025-12-31")
  restore_fiction(second)
  expect refusal(first).contains("Ben Roy") and first.texts(css("dialog hgroup p")) == ["Ben Roy"]
  expect download(second, "Download the register") == json.encode(vellmark)
}

test "a new vote isn't saved in a register that's opened meanwhile" {
  (first, second) = (open_split(), open_tab("/"))
  record_q5(first, ["All Red: Aye", "All Blue: No"])
  restore_fiction(second)
  expect refusal(first).contains("Roads")
  expect download(second, "Download the register") == json.encode(vellmark)
}

test "a ballot doesn't go to a namesake who takes a removed member's place" {
  (first, second) = (open_split(), open_tab("/"))
  edit_q2(first, "Eva Oak: No")
  replace_eva(second, "Eva Oak", "Hill")
  expect refusal(first).contains("Eva Oak has been removed or changed in another tab.")
}

test "a stray ballot can be discarded, and the rest of what was entered is then saved" {
  (first, second) = (open_split(), open_tab("/"))
  edit_q2(first, "Eva Oak: No")
  first.click("Cy Ash: No")
  replace_eva(second, "Zed Fox", "Vale")
  first.resize(390, 800)
  expect not first.overflows_horizontally(css("dialog, dialog .alert"))
  first.click("Discard the ballot entered for Eva Oak")
  first.click("Zed Fox: Abstain")
  first.click("Save")
  expect first.texts(css(".score")) == ["1–2 Lost"]
  expect first.texts(css("tbody tr")).has("Zed Fox Red Abstain No party position")
}

test "another tab's leave stops a ballot only if it covers the vote" {
  (first, second) = (open_split(), open_tab("/"))
  edit_q2(first, "Eva Oak: No")
  add_leave(second, eva, "2024-04-15", "2024-04-15", "Illness")
  expect refusal(first).contains("Eva Oak's dates have been changed in another tab")
  second.click("Undo")
  add_leave(second, eva, "2024-04-16", "2024-04-16", "Illness")
  first.click("Save")
  expect first.texts(css(".score")) == ["2–2 Lost"]
}

test "a party that another tab adds while a form is open can be chosen in it" {
  (first, second) = (open_split(), open_tab("/parties"))
  first.click("Add a member")
  first.type("Name", "Hal")
  first.type("First day in office", "2025-01-01")
  second.click("Add a party")
  second.type("Name", "Green")
  second.click("Save")
  first.type("Party", "Green")
  first.click("Save")
  expect first.texts(css("main hgroup")) == ["Hal Green"]
}

test "a correction on the front page is refused once another tab removes its member" {
  tab = open_small("/")
  tab.click("Correct Dan's move on Jan 12, 2025")
  tab.type("First day", "2025-01-10")
  other = open_tab("/members/3")
  other.click("Edit member")
  other.click("Remove member")
  expect tab.texts(css("dialog .alert")) == ["That member is no longer in the register."]
  expect tab.is_disabled("Save")
}

test "a duplicate whom another tab renames or removes has to be chosen again" {
  (first, second) = (open_split(), open_tab("/members/{benjamin}"))
  preview_merge(first, ben, "Benjamin Roy of South")
  second.click("Edit member")
  second.type("Name", "Bea Roy")
  second.click(each("Save", "Remove member"))
  expect shown(first, ".alert")
    == ["That member has been changed or removed in another tab. Choose again."]
  expect first.is_disabled("Save")
}

fn rename(tab: BrowserTab, member: Int, name: Str) {
  tab.visit("/members/{member}")
  tab.click("Edit member")
  tab.type("Name", name)
  tab.click("Save")
}

test "a leave has to be entered afresh once another tab renames its member" {
  (first, second) = (open_split(), open_tab("/"))
  first.click("Cy Ash")
  first.click("Add a leave")
  first.type("First day", "2025-01-01")
  expect first.count(css("dialog .timeline")) == 1
  rename(second, cy, "Cyrus Ash")
  expect first.is_disabled("Save") and first.count(css("dialog .timeline")) == 0
  expect refusal(first)
    == "Cy Ash has been removed or changed in another tab. Close this and open it again."
  first.click("Cancel")
  add_leave(first, cy, "2025-01-01", "")
  expect second.texts(css("h1")) == ["Cyrus Ash"]
  expect second.texts(css(".dates li > div"))[2..] == ["Leave From Jan 1, 2025"]
}

test "a merge is refused once another tab renames the member who stays" {
  (first, second) = (open_split(), open_tab("/"))
  preview_merge(first, ben, "Benjamin Roy of South")
  rename(second, ben, "Benedict Roy")
  expect first.is_disabled("Save")
  expect refusal(first)
    == "Ben Roy has been removed or changed in another tab. Close this and open it again."
}

test "a stray ballot doesn't stop its vote from being removed" {
  (first, second) = (open_split(), open_tab("/"))
  edit_q2(first, "Eva Oak: No")
  rename(second, eva, "Eve Oak")
  first.click("Remove vote")
  expect second.texts(css("h1")) == ["Eve Oak"] and not stored_register(second).votes.has(2)
}
