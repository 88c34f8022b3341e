import test_tabs { BrowserTab, css, role }
import ../testing/page {
  add_leave, attendance_of, column_texts, download, figures, move_start, preview_merge, save_merge,
  shown, stored,
}
import ../testing/split_register { ann_of_north, ann_of_north_east, ben, benjamin, cy, open_split }

with test_tabs

// On a vote's page, returns those whom its table calls absent.
fn absentees(tab: BrowserTab) -> List<Text> {
  tab.texts(css("tbody tr"))
    .filter(it => it.contains("Absent"))
    .map(it => Text(it.cut_text(" Red").0))
}

test "two terms in two constituencies become one member's, from either page" {
  (kept, stays, goes) =
    each((ann_of_north_east, "North East", "North"), (ann_of_north, "North", "North East"))
  tab = open_split()
  expect column_texts(tab, 1)[5..] == ["Ann Lee North", "Ann Lee North East"]
  expect column_texts(tab, 4)[5..] == ["Unranked", "Unranked"]

  preview_merge(tab, kept, "Ann Lee of {goes}")
  expect shown(tab, ".list li") == [
    "Term of office Jan 1, 2024 to Mar 31, 2024",
    "Term of office From Jun 1, 2024",
    "Red From Jan 1, 2024",
    "Blue From Jun 1, 2024",
  ]
  expect shown(tab, ".stats dd")
    == ["66.7%", "2 of 3 votes · 4th", "50.0%", "1 of 2 votes · Unranked"]
  expect shown(tab, ".alert").is_empty()

  save_merge(tab)
  expect tab.texts(css("main hgroup")) == ["Ann Lee Blue · {stays}"] and figures(tab)[3] == "1"
  tab.click("1")
  expect shown(tab, "li a") == ["Roads: Q1"]
  tab.visit("/members")
  expect column_texts(tab, 1) == [
    "Cy Ash West",
    "Di Elm East",
    "Eva Oak Hill",
    "Ann Lee {stays}",
    "Ben Roy South",
    "Benjamin Roy South",
  ]
}

test "two spellings become one member on every screen, and in the figures' CSV" {
  tab = open_split()
  expect [ben, benjamin].map(id => attendance_of(tab, id)[0]) == ["2 of 4", "2 of 4"]
  tab.visit("/votes/1")
  expect absentees(tab) == ["Benjamin Roy"]
  expect download(tab, "Download the figures as CSV").contains("Benjamin Roy")

  preview_merge(tab, ben, "Benjamin Roy of South")
  save_merge(tab)
  expect tab.texts(css(".dates li > div"))
    == ["Term of office From Jan 1, 2024", "Red From Jan 1, 2024"]
  expect tab.texts(css(".companions a"))[0] == "Cy Ash"
  expect tab.texts(css(".companions .gauge"))[0] == "4 of 4 100%"
  expect attendance_of(tab, ben)[0] == "4 of 4"
  tab.visit("/votes/1")
  expect absentees(tab).is_empty()
  for path in ["/", "/members", "/members/{cy}", "/members/{benjamin}", "/votes/3", "/parties"] {
    tab.visit(path)
    expect not tab.screen().contains("Benjamin")
  }

  csv = download(tab, "Download the figures as CSV")
  expect csv.contains("Ben Roy,South,Red,4,4,1,4,0,1") and not csv.contains("Benjamin")
}

test "terms with no day between them become one" {
  tab = open_split()
  move_start(tab, ann_of_north, "Term of office", "2024-01-01")
  tab.type("Last day, if known", "2024-05-31")
  tab.click("Save")
  preview_merge(tab, ann_of_north_east, "Ann Lee of North")
  save_merge(tab)
  expect tab.texts(css(".dates li > div"))
    == ["Term of office From Jan 1, 2024", "Red From Jan 1, 2024", "Blue From Jun 1, 2024"]
  expect attendance_of(tab, ann_of_north_east)[0] == "2 of 4"
}

test "leaves that overlap become one, with both reasons" {
  tab = open_split()
  add_leave(tab, ben, "2024-03-01", "2024-03-10", "Illness")
  add_leave(tab, benjamin, "2024-03-05", "2024-03-20", "Surgery")
  preview_merge(tab, ben, "Benjamin Roy of South")
  save_merge(tab)
  expect tab.texts(css(".dates li > div"))[2..] == ["Illness; Surgery Mar 1, 2024 to Mar 20, 2024"]
  expect attendance_of(tab, ben)[0] == "4 of 4"
}

test "Cancel changes nothing, one Undo brings both members back, and Redo outlasts a reload" {
  tab = open_split()
  before = download(tab, "Download the register")
  preview_merge(tab, ben, "Benjamin Roy of South")
  tab.click("Cancel")
  expect download(tab, "Download the register") == before and tab.is_disabled("Undo")

  preview_merge(tab, ben, "Benjamin Roy of South")
  save_merge(tab)
  tab.click("Undo")
  expect download(tab, "Download the register") == before and tab.is_disabled("Undo")
  tab.click("Redo")
  tab.reload()
  expect attendance_of(tab, ben)[0] == "4 of 4"
  expect not download(tab, "Download the register").contains("Benjamin")
}

test "a merge is offered only while there's another member" {
  tab = open_split()
  for id in [1, 2, 3, 4, 6, 7] {
    tab.visit("/members/{id}")
    expect tab.is_visible("Merge a duplicate")
    tab.click("Edit member")
    tab.click("Remove member")
  }

  tab.click("Cy Ash")
  expect tab.is_visible("Edit member") and not tab.is_visible("Merge a duplicate")
}

test "every other member is listed, and can be found by name or constituency" {
  tab = open_split()
  tab.click("Benjamin Roy")
  tab.click("Merge a duplicate")
  expect tab.texts(role(:option)) == [
    "Ann Lee of North Red · Jan 1, 2024 to Mar 31, 2024",
    "Ann Lee of North East Blue · From Jun 1, 2024",
    "Ben Roy of South Red · From Jan 1, 2024",
    "Cy Ash of West Red · From Jan 1, 2024",
    "Di Elm of East Blue · From Jan 1, 2024",
    "Eva Oak of Hill Blue · From Jan 1, 2024",
  ]
  expect tab.is_disabled("Save") and tab.is_focused("Duplicate")
  tab.type("Duplicate", "éast")
  expect shown(tab, "[role=option] span") == ["Ann Lee of North East", "Di Elm of East"]

  // Enter chooses, and pressing it again doesn't save.
  tab.type("Duplicate", "ben")
  tab.press("enter")
  expect shown(tab, ".chosen") == ["Duplicate: Ben Roy of South"] and tab.is_enabled("Save")
  tab.press("enter")
  expect tab.count(role(:option)) == 6 and tab.is_disabled("Undo")
  tab.press("escape")
  expect tab.count(css("dialog")) == 0
}

test "a merge that can't be made says why, and changes nothing" {
  tab = open_split()
  before = stored(tab)
  preview_merge(tab, ben, "Di Elm of East")
  expect shown(tab, ".alert") == [
    "On Jan 1, 2024, this member is in Red, but the duplicate is in Blue. If they're one person, correct a term or a membership first.",
    "They have different ballots in 2 votes. If they're one person, correct the ballots first.",
  ]
  expect shown(tab, "tr") == [
    "Vote This member The duplicate",
    "Roads: Q1, Feb 1, 2024 No Aye",
    "Roads: Q2, Apr 15, 2024 Aye No",
  ]
  expect tab.is_disabled("Save") and shown(tab, ".stats").is_empty()

  tab.click("Choose another")
  tab.click(css("[role=option] span", text: "Ann Lee of North East"))
  expect shown(tab, ".alert").size == 1 and tab.has_text(css("dialog .alert"), "On Jun 1, 2024")
  expect tab.is_disabled("Save") and stored(tab) == before
}

test "a ballot that both have is pointed out, with the votes whose outcome would change first" {
  doubled = """
    Date,Bill,Question,Member,Ballot
    2024-02-01,Roads,Q1,Benjamin Roy,no
    2024-02-01,Roads,Q1,Eva Oak,no
    2024-04-15,Roads,Q2,Benjamin Roy,aye
    2024-04-15,Roads,Q2,Eva Oak,no
    2024-08-01,Roads,Q4,Ben Roy,no
    """
  tab = open_split([doubled])
  preview_merge(tab, ben, "Benjamin Roy of South")
  expect shown(tab, ".alert") == [
    "Both records have the same ballot in 3 votes, where it would count only once. Check that they're one person. The outcome of 1 vote would change.",
  ]
  expect shown(tab, "tbody tr") == [
    "Roads: Q2, Apr 15, 2024 Carried 3–2 Lost 2–2",
    "Roads: Q1, Feb 1, 2024 Lost 2–4 Lost 2–3",
    "Roads: Q4, Aug 1, 2024 Lost 2–3 Lost 2–2",
  ]
  save_merge(tab)
  tab.click("Votes")
  expect tab.texts(css(".result")) == ["Lost 2–3", "Lost 2–2", "Lost 2–3", "Lost 2–2"]
}

test "the preview says if one record's leave would set aside the other's ballots" {
  tab = open_split()
  add_leave(tab, ann_of_north, "2024-03-01", "2024-12-31", "Illness")
  preview_merge(tab, ann_of_north_east, "Ann Lee of North")
  expect shown(tab, ".alert") == [
    "With these dates, 1 ballot of this member's would be set aside, as cast on a day when they couldn't attend.",
  ]
  save_merge(tab)
  expect attendance_of(tab, ann_of_north_east)[0] == "1 of 1"
}

test "a leave with no last day has to be given one before it can excuse the other record's term" {
  tab = open_split(["Date,Bill,Question,Member,Ballot\n2024-07-01,Roads,Q3,Ann Lee,absent"])
  add_leave(tab, ann_of_north, "2024-03-01", "", "Illness")
  expect [ann_of_north, ann_of_north_east].map(id => attendance_of(tab, id)[0])
    == ["1 of 1", "0 of 2"]
  (kept, goes) = each((ann_of_north_east, "North"), (ann_of_north, "North East"))
  preview_merge(tab, kept, "Ann Lee of {goes}")
  expect tab.is_disabled("Save")
    and shown(tab, ".alert") == [
      "Ann Lee of North's leave from Mar 1, 2024 (Illness) has no last day, so it would cover Jun 1, 2024, when only the other record is in office. Give it a last day first.",
    ]

  tab.click("Cancel")
  move_start(tab, ann_of_north, "Illness", "2024-03-01")
  tab.type("Last day, if known", "2024-03-31")
  tab.click("Save")
  preview_merge(tab, kept, "Ann Lee of {goes}")
  save_merge(tab)
  expect attendance_of(tab, kept)[0] == "1 of 3"
}

test "a leave keeps having no last day if its own record is in office whenever the other is" {
  tab = open_split()
  add_leave(tab, benjamin, "2024-09-01", "", "")
  preview_merge(tab, ben, "Benjamin Roy of South")
  save_merge(tab)
  expect tab.texts(css(".dates li > div"))[2..] == ["Leave From Sep 1, 2024"]
  expect attendance_of(tab, ben)[0] == "4 of 4"
}

test "the preview says if the merged member's first membership would be late" {
  tab = open_split()
  move_start(tab, ann_of_north, "Red", "2024-03-01")
  tab.click("Save")
  preview_merge(tab, ann_of_north_east, "Ann Lee of North")
  expect tab.has_text(css("dialog .late-membership"), "Ann Lee would have no party for 1 vote")
}

test "with storage full, the whole merge stays in the tab, and none of it is stored" {
  tab = open_split()
  before = stored(tab)
  tab.set_storage_full(true)
  preview_merge(tab, ben, "Benjamin Roy of South")
  save_merge(tab)
  expect stored(tab) == before and tab.has_text(css("main > .alert"), "aren't saved")
  tab.click("Undo")
  expect download(tab, "Download the register") == before
}

test "the list, a preview and a refusal fit a phone" {
  tab = open_split()
  tab.resize(360, 740)
  preview_merge(tab, ben, each("Cy Ash of West", "Di Elm of East"))
  expect tab.count(css("dialog table")) == 1 and not tab.overflows_horizontally(css("dialog"))
  tab.click("Choose another")
  expect not tab.overflows_horizontally(css("dialog"))
}
