import json
import test_tabs { BrowserTab, css }
import ../testing/imports { five_members, imported, two_votes }
import ../testing/page {
  add_leave, attendance_of, download, figures, open_with, preview_import, shown, stored,
  stored_register,
}

with test_tabs

// The members are Ann (1), Ben (2), Émile (3), and Jo Day of Hill (4) and of Vale (5).
fn open_imported(path: Str) -> BrowserTab { open_with(imported([five_members, two_votes]), path) }

test "a list of members is previewed and saved" {
  tab = open_with(imported([]), "/members")
  preview_import(tab, five_members)
  expect shown(tab, "h3") == ["This would add 5 members and 2 parties"]
  expect shown(tab, ".ignored") == ["1 column is ignored: Born."]
  expect shown(tab, ".notes tbody tr")
    == ["Hill", "Vale"].map(it => "Jo Day of {it} Is new, and has the same name as another member.")
  tab.click("Save")
  expect tab.count(css("dialog")) == 0 and stored(tab) == json.encode(imported([five_members]))
  expect imported([five_members]).parties.map((_, it) => "{it.name} {it.color.name}")
    == ["Red red", "Blue orange"]
}

test "a roll call is previewed and saved, as one step for Undo" {
  tab = open_with(imported([five_members]), "/votes")
  before = stored(tab)
  preview_import(tab, two_votes)
  expect shown(tab, "h3") == ["This would add 1 bill and 2 votes"]
  expect shown(tab, ".votes tbody tr") == [
    "Roads: Q1, Mar 1, 2024 Not on record Carried 3–1 0",
    "Roads: Q2, May 1, 2024 Not on record Lost 2–2 1",
  ]
  tab.click("Save")
  tab.click("Undo")
  expect tab.is_visible("There are no bills yet.")
    and stored(tab) == before
    and tab.is_disabled("Undo")
  tab.click("Redo")
  expect tab.texts(css(".result")) == ["Carried 3–1", "Lost 2–2"]
  expect [3, 4, 5].map(id => attendance_of(tab, id)[0]) == ["1 of 2", "2 of 2", "1 of 1"]
  tab.visit("/members/2")
  expect figures(tab)[3] == "1"
}

test "the same files would change nothing a second time" {
  tab = open_imported("/method")
  before = stored(tab)
  for text in [five_members, two_votes] {
    preview_import(tab, text)
    expect shown(tab, "h3") == ["Nothing would change"] and tab.is_disabled("Save")
    expect shown(tab, "table").is_empty()
  }

  tab.click("Cancel")
  expect download(tab, "Download the register") == before
}

test "a corrected roll call changes just the ballots that it lists" {
  tab = open_imported("/votes")
  before = stored_register(tab)
  text = """
    Member,Ballot,Date,Bill,Question
    Émile Fox,aye,2024-05-01,roads,q2
    Ann Lee,absent,2024-05-01,roads,q2
    Ann Lee,absent,2024-05-01,roads,q2
    """
  preview_import(tab, text)
  expect shown(tab, "h3") == ["This would change 1 vote on record"]
  expect shown(tab, ".votes tbody tr > *") == [
    "Roads: Q2, May 1, 2024",
    "Lost 2–2",
    "Carried 3–1",
    "1",
    "Ann Lee of North: no → absent Émile Fox of East: absent → aye",
  ]
  tab.click("Cancel")
  expect stored_register(tab) == before and tab.is_disabled("Undo")

  preview_import(tab, text)
  tab.click("Save")
  expect tab.texts(css("article h2, article b")) == ["Roads", "Q1", "Q2"]
  expect stored_register(tab).votes[1] == before.votes[1]
  expect stored_register(tab).votes[2].ballots.map((id, it) => "{id} {it.name}").sorted()
    == ["2 aye", "3 aye", "4 aye", "5 no"]
}

test "a ballot during a leave is set aside, and another party is only pointed out" {
  tab = open_imported("/")
  add_leave(tab, 1, "2024-06-01", "2024-06-01")
  before = stored_register(tab)
  tab.click("Votes")
  text = """
    Date,Bill,Question,Member,Party,Ballot
    2024-06-01,"Rail, Sea and Air",Q3,Ann Lee,Red,aye
    2024-06-01,"Rail, Sea and Air",Q3,Ben Roy,Blue,no
    2024-06-01,"Rail, Sea and Air",Q3,Émile Fox,Blue,aye
    """
  preview_import(tab, text)
  expect shown(tab, ".votes tbody tr > *") == [
    "Rail, Sea and Air: Q3, Jun 1, 2024",
    "Not on record",
    "Carried 2–1",
    "2",
    "Ann Lee of North: set aside",
  ]
  expect shown(tab, ".notes tbody tr > *") == [
    "Émile Fox of East",
    "The file has them in Blue on Jun 1, 2024, where the register has them in Red. A defection may have been missed.",
  ]
  tab.click("Save")
  expect stored_register(tab).members == before.members
  expect [3, 1].map(id => attendance_of(tab, id)[0]) == ["2 of 3", "2 of 2"]
}

test "a later list adds only its new members, and the parties that they need" {
  tab = open_imported("/members")
  before = stored_register(tab)
  text = """
    Member,Constituency,Party,From,To
    Ann Lee,North,Gold,2024-02-01,
    Kit Oak,West,Green,2024-01-01,2024-02-29
    Kit Oak,West,Green,2024-04-01,
    """
  preview_import(tab, text.replace("2024-04-01", "2024-02-29"))
  expect shown(tab, ".problems tbody tr")
    == ["The spells of Kit Oak of West overlap on 2024-02-29. Rows 3 and 4"]

  preview_import(tab, text)
  expect shown(tab, "h3") == ["This would add 1 member and 1 party"]
  expect shown(tab, ".notes tbody tr") == [
    "Ann Lee of North The file disagrees about their terms, which stay as they are.",
    "Ann Lee of North The file disagrees about their parties, which stay as they are.",
    "Kit Oak of West Is new, and would be absent from 1 vote on record.",
  ]
  tab.click("Save")
  after = stored_register(tab)
  expect after.members[1] == before.members[1]
  expect after.parties.map((_, it) => "{it.name}") == ["Red", "Blue", "Green"]
  expect after.members[6].terms.size == 2 and after.members[6].parties.memberships.size == 1
  expect attendance_of(tab, 6)[0] == "0 of 1"
}

test "a file with problems lists them all, and can't be saved" {
  tab = open_imported("/votes")
  before = stored(tab)
  text = """
    Date,Bill,Question,Member,Ballot
    2024-06-01,Roads,Q3,Ann Lee,aye
    2024-06-01,Roads,Q3,Jo Day,aye
    2024-06-01,Roads,Q3,Ben Ray,no
    01/06/2024,Roads,Q3,Ben Roy,no
    2024-06-01,Roads,Q3,Émile Fox,paired
    2024-06-01,Roads,Q3,Ann Lee,no
    2024-06-02,Roads,Q4,Ben Ray,aye
    """
  preview_import(tab, text)
  expect shown(tab, ".alert") == ["This file has 5 problems, so none of it can be imported."]
  expect shown(tab, ".problems tbody tr") == [
    "Ann Lee of North has different ballots in “Roads: Q3” on 2024-06-01. Rows 2 and 7",
    "Jo Day fits 2 members in the register. Row 3",
    "Ben Ray isn't in the register. Rows 4 and 8",
    "“01/06/2024” isn't a date such as 2024-03-01. Row 5",
    "“paired” isn't a ballot such as aye, no, abstain or absent. Row 6",
  ]
  expect tab.is_disabled("Save") and stored(tab) == before
}

test "long lists of problems and of rows can be read to the end" {
  tab = open_imported("/votes")
  rows = List.filled_by(42, at => "2024-06-01,B,Q,Stranger {min(at, 29)},aye")
  preview_import(tab, "Date,Bill,Question,Member,Ballot\n{rows.join("\n")}")
  tab.click("Next page")
  tab.click(css("summary", text: "13 rows, from row 31"))
  expect shown(tab, ".unfolded") == ["Rows 31, 32, 33, 34, 35, 36, 37, 38, 39, 40, 41, 42 and 43"]
}

test "a file that isn't UTF-8 takes away the last one's preview" {
  tab = open_with(imported([]), "/members")
  preview_import(tab, five_members)
  preview_import(tab, concat(["Member,Party,From\n", [0xc9], "mile,,2024-01-01"]))
  expect tab.has_text(css("dialog .alert"), "UTF-8") and tab.is_disabled("Save")
}

test "the examples can be downloaded and imported on each screen" {
  tab = open_with(imported([]), each("/members", "/votes", "/method"))
  for at, kind in Kind.all {
    tab.click("Import a spreadsheet")
    tab.click("Download this {kind.label}")
    preview_import(tab, tab.downloads()[at].body)
    expect shown(tab, "h3")
      == ["This would add {["2 members and 1 party", "1 bill and 2 votes"][at]}"]
    tab.click("Save")
  }
}

test "with storage full, the whole import stays in the tab, and none of it is stored" {
  tab = open_with(imported([]), "/votes")
  before = stored(tab)
  tab.set_storage_full(true)
  for text in [five_members, two_votes] {
    preview_import(tab, text)
    tab.click("Save")
  }

  expect tab.count(css(".result")) == 2 and stored(tab) == before
  expect tab.has_text(css("main > .alert"), "aren't saved")
}

test "no button but Save saves a preview" {
  tab = open_with(imported([five_members]), "/votes")
  preview_import(tab, two_votes)
  for label in ["Choose a CSV file", "Absent"] { tab.click(label) }
  expect stored_register(tab).votes.is_empty() and tab.is_enabled("Save")
}

test "the examples and a preview fit a phone" {
  tab = open_with(imported([five_members]), "/votes")
  tab.resize(360, 740)
  tab.click("Import a spreadsheet")
  expect not tab.overflows_horizontally(css("dialog"))
  preview_import(tab, two_votes)
  expect not tab.overflows_horizontally(css("dialog"))
}
