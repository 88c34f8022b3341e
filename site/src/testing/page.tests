// The steps and questions that page tests share. The registers to open are in the files beside
// this.
import json
import test_tabs { BrowserTab, css, open_blank_tab }
import ../rules/register { Register }

// It's spelled out here, so that the tests notice if the page's key changes.
const storage_key = "register"

// Writes the saved register's text, as another tab would.
pub fn store(tab: BrowserTab, text: Str, is_heard: Bool = true) {
  tab.store(:local, storage_key, text, is_heard: is_heard)
}

pub fn stored(tab: BrowserTab) -> Text? { tab.stored(:local, storage_key) }

pub fn stored_register(tab: BrowserTab) -> Register {
  json.try_decode<Register>(stored(tab) else "") else panic("a register is stored")
}

pub fn open_stored(text: Str, path: Str) -> BrowserTab {
  tab = open_blank_tab()
  store(tab, text)
  tab.visit(path)
  tab
}

pub fn open_with(register: Register, path: Str) -> BrowserTab {
  open_stored(json.encode(register), path)
}

pub fn add_leave(tab: BrowserTab, member: Int, first: Str, last: Str, reason: Str = "") {
  tab.visit("/members/{member}")
  tab.click("Add a leave")
  tab.type("First day", first)
  tab.type("Last day, if known", last)
  tab.type("Reason", reason)
  tab.click("Save")
}

// Gives one of a member's dates a new first day, and leaves the preview open.
pub fn move_start(tab: BrowserTab, member: Int, entry: Str, day: Str) {
  tab.visit("/members/{member}")
  tab.click(css(".dates button[aria-label^='Correct {entry}']"))
  tab.type("First day", day)
}

// Chooses a duplicate, as in "Ben Roy of South", and leaves the preview open.
pub fn preview_merge(tab: BrowserTab, kept: Int, duplicate: Str) {
  tab.visit("/members/{kept}")
  tab.click("Merge a duplicate")
  tab.click(css("[role=option] span", text: duplicate))
}

// Saves the merge, after which the page has to show the dates and figures that were previewed.
pub fn save_merge(tab: BrowserTab) {
  (dates, totals) = (shown(tab, ".list li"), shown(tab, ".stats dd + dd"))
  tab.click("Save")
  expect tab.count(css("dialog")) == 0 and tab.texts(css(".dates li > div")) == dates
  saved = tab.texts(css(".stats dd + dd"))
  expect [saved[0], saved[2]] == totals
}

// Opens the import's dialog if need be, and leaves the preview of this file open.
pub fn preview_import(tab: BrowserTab, contents: [u8]) {
  if tab.count(css("dialog")) == 0 { tab.click("Import a spreadsheet") }
  tab.add_file("chosen.csv", "text/csv", contents)
  tab.type("Choose a CSV file", "chosen.csv")
}

pub fn restore_fiction(tab: BrowserTab) {
  tab.visit("/method")
  tab.click("Restore the fictional parliament")
  tab.click("Replace")
}

pub fn add_bill(tab: BrowserTab, title: Str) {
  tab.click("Add a bill")
  tab.type("Title", title)
  tab.click("Save")
}

// Goes to Method, presses this button, and returns the file's text.
pub fn download(tab: BrowserTab, button: Str) -> Text {
  tab.click("Method")
  tab.click(button)
  (tab.downloads().last() else panic("a file was downloaded")).text()
}

// Returns the texts of these parts of the open dialog.
pub fn shown(tab: BrowserTab, selector: Str) -> List<Text> { tab.texts(css("dialog {selector}")) }

pub fn says_unsaved(tab: BrowserTab) -> Bool {
  tab.texts(css("main > .alert")).any(it => it.contains("aren't saved"))
}

// Goes to a member's page, and returns their attendance and their simple table's, as in "1 of 2".
pub fn attendance_of(tab: BrowserTab, member: Int) -> List<Text> {
  tab.visit("/members/{member}")
  tab.texts(css(".stats dd + dd"))[..2].map(it => Text(it.cut_text(" votes").0))
}

// Returns the text in each cell of a table's column, which is counted from 1.
pub fn column_texts(tab: BrowserTab, column: Int) -> List<Text> {
  tab.texts(css("tbody tr > :nth-child({column})"))
}

// On a member's page, returns their attendance, simple attendance, loyalty and rebellions.
pub fn figures(tab: BrowserTab) -> List<Text> { tab.texts(css(".stats dd:first-of-type")) }

// Returns the sizes that a part of a drawing was given.
pub fn style_of(tab: BrowserTab, selector: Str) -> Text {
  tab.attribute(css(selector), "style") else ""
}
