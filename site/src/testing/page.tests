// The steps and questions that page tests share. The registers to open are in the files beside
// this.
import json
import test_tabs { BrowserTab, css, open_blank_tab }
import ../rules/register { Register }

// It's spelled out here, so that the tests notice if the page's key changes.
const storage_key = "register"

// Writes the saved register's text, as another tab would.
pub fn store(tab: BrowserTab, text: Str, is_heard: Bool = true) {
  tab.store(:local, storage_key, text, is_heard: is_heard)
}

pub fn stored(tab: BrowserTab) -> Text? { tab.stored(:local, storage_key) }

pub fn stored_register(tab: BrowserTab) -> Register {
  json.try_decode<Register>(stored(tab) else "") else panic("a register is stored")
}

pub fn open_stored(text: Str, path: Str) -> BrowserTab {
  tab = open_blank_tab()
  store(tab, text)
  tab.visit(path)
  tab
}

pub fn open_with(register: Register, path: Str) -> BrowserTab {
  open_stored(json.encode(register), path)
}

pub fn add_leave(tab: BrowserTab, member: Int, first: Str, last: Str, reason: Str = "") {
  tab.visit("/members/{member}")
  tab.click("Add a leave")
  tab.type("First day", first)
  tab.type("Last day, if known", last)
  tab.type("Reason", reason)
  tab.click("Save")
}

// Gives one of a member's dates a new first day, and leaves the preview open.
pub fn move_start(tab: BrowserTab, member: Int, entry: Str, day: Str) {
  tab.visit("/members/{member}")
  tab.click(css(".dates button[aria-label^='Correct {entry}']"))
  tab.type("First day", day)
}

// Chooses a duplicate, as in "Ben Roy of South", and leaves the preview open.
pub fn preview_merge(tab: BrowserTab, kept: Int, duplicate: Str) {
  tab.visit("/members/{kept}")
  tab.click("Merge a duplicate")
  tab.click(css("[role=option] span", text: duplicate))
}

// Goes to Method, presses this button, and returns the file's text.
pub fn download(tab: BrowserTab, button: Str) -> Text {
  tab.click("Method")
  tab.click(button)
  (tab.downloads().last() else panic("a file was downloaded")).text()
}

// Returns the texts of these parts of the open dialog.
pub fn shown(tab: BrowserTab, selector: Str) -> List<Text> { tab.texts(css("dialog {selector}")) }

// Goes to a member's page, and returns their attendance and their simple table's, as in "1 of 2".
pub fn attendance_of(tab: BrowserTab, member: Int) -> List<Text> {
  tab.visit("/members/{member}")
  tab.texts(css(".stats dd + dd"))[..2].map(it => Text(it.cut_text(" votes").0))
}

// Returns the text in each cell of a table's column, which is counted from 1.
pub fn column_texts(tab: BrowserTab, column: Int) -> List<Text> {
  tab.texts(css("tbody tr > :nth-child({column})"))
}

// On a member's page, returns their attendance, simple attendance, loyalty and rebellions.
pub fn figures(tab: BrowserTab) -> List<Text> { tab.texts(css(".stats dd:first-of-type")) }

// Returns the sizes that a part of a drawing was given.
pub fn style_of(tab: BrowserTab, selector: Str) -> Text {
  tab.attribute(css(selector), "style") else ""
}
