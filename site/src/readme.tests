// The example in README.md, and the limits that it warns of, happen as it says.
import test_tabs { css, open_tab }
import ./testing/builders { member_of, register_of, vote_on }
import ./testing/page {
  download, move_start, open_with, preview_import, preview_merge, save_merge, shown,
}
import ./testing/split_register {
  ann_of_north_east, ben, cy, edit_q2, open_split, split_members, split_roll_call,
}

with test_tabs

const figure_counts = ".stats dd + dd"

test "moving Tobias Renn's defection to May 19, 2026 changes 20 members' figures" {
  tab = open_tab("/")
  tab.click("Correct Tobias Renn's move on Mar 2, 2026")
  tab.type("First day", "2026-05-19")
  expect shown(tab, "h3")[..2] == ["Figures change for 20 members", "3 party positions change"]
  effects = shown(tab, ".effect summary")
  expect effects.size == 4
  for (name, loyalty) in [
    ("Eskil Dunmore", "100% (44 of 44) → 93.6% (44 of 47)"),
    ("Torvald Grieve", "100% (42 of 42) → 93.3% (42 of 45)"),
    ("Freya Kincaid", "95.5% (42 of 44) → 95.7% (45 of 47)"),
    ("Morag Ashdown", "100% (44 of 44) → 100% (47 of 47)"),
  ] {
    expect effects.any(it => it.starts_with(name) and it.contains("Loyalty {loyalty}"))
  }

  expect shown(tab, ".knock-on summary") == ["16 members change only in rank or companions"]
}

test "a party of one can't rebel, and so ranks first for loyalty" {
  tab = open_split([
    "Member,Constituency,Party,From\nGus Fir,Moor,Green,2024-01-01",
    """
      Date,Bill,Question,Member,Ballot
      2024-02-01,Roads,Q1,Gus Fir,aye
      2024-04-15,Roads,Q2,Gus Fir,no
      2024-07-01,Roads,Q3,Gus Fir,no
      """,
  ])
  tab.click("Gus Fir")
  expect tab.texts(css(figure_counts))[0].starts_with("3 of 4 votes")
  expect tab.texts(css(".stats > :nth-child(3) dd")) == ["100%", "3 of 3 votes · 1st"]
}

test "with 1 aye, 1 no and 3 abstentions, both who took a side are rebels" {
  members = List.filled_by(5, id => member_of(id, 1))
  tab = open_with(register_of(members, [vote_on(5, "YNAAA")]), "/votes/105")
  expect tab.texts(css(".position")) == ["Abstain"]
  expect tab.texts(css(".rebels")) == ["Rebelled: Member 0, Member 1"]
}

test "a membership that hasn't begun gives the party in a heading and the CSV, but in no vote" {
  tab = open_split()
  tab.click("Cy Ash")
  tab.click("Add a membership")
  tab.type("Party", "Blue")
  tab.type("First day", "2042-01-01")
  expect shown(tab, "h3") == ["Nobody's figures change"]
  tab.click("Save")
  expect tab.texts(css("main hgroup")) == ["Cy Ash Blue · West"]
  expect download(tab, "Download the figures as CSV").lines().has("Cy Ash,West,Blue,4,4,1,4,0,1")
  tab.visit("/votes/4")
  expect tab.texts(css("tbody tr")).has("Cy Ash Red No With party")
}

test "an import doesn't remember a merge" {
  tab = open_split()
  preview_merge(tab, ben, "Benjamin Roy of South")
  save_merge(tab)
  tab.click("Votes")
  preview_import(tab, split_roll_call)
  expect shown(tab, ".problems tbody tr") == ["Benjamin Roy isn't in the register. Rows 11 and 15"]
  preview_import(tab, split_members)
  expect shown(tab, "h3") == ["This would add 1 member"]
  expect shown(tab, ".notes tbody tr")
    == ["Benjamin Roy of South Is new, and would be absent from 4 votes on record."]
}

test "a merge's preview doesn't name the other members whose figures it changes" {
  q5 = """
    Date,Bill,Question,Member,Ballot
    2024-09-02,Roads,Q5,Ben Roy,aye
    2024-09-02,Roads,Q5,Benjamin Roy,aye
    2024-09-02,Roads,Q5,Cy Ash,no
    """
  tab = open_split([q5])
  tab.visit("/members/{cy}")
  expect tab.texts(css(figure_counts))[2] == "4 of 5 votes · 5th"
  preview_merge(tab, ben, "Benjamin Roy of South")
  expect shown(tab, "tbody tr") == ["Roads: Q5, Sep 2, 2024 Carried 2–1 Lost 1–1"]
  expect not tab.has_text(css("dialog"), "Cy")
  save_merge(tab)
  tab.visit("/members/{cy}")
  expect tab.texts(css(figure_counts))[2] == "4 of 4 votes · 1st"
}

test "a merge turns a late membership into a spell as an independent" {
  tab = open_split()
  move_start(tab, ann_of_north_east, "Blue", "2024-07-15")
  tab.type("Party", "Red")
  tab.click("Save")
  expect tab.count(css(".late-membership")) == 1
  preview_merge(tab, ann_of_north_east, "Ann Lee of North")
  save_merge(tab)
  expect tab.texts(css(".dates li > div"))[2..]
    == ["Red From Jan 1, 2024", "Independent From Jun 1, 2024", "Red From Jul 15, 2024"]
  expect tab.count(css(".late-membership")) == 0
  tab.click("Overview")
  expect tab.texts(css(".crossings li"))
    == ["Ann Lee Independent → Red Jul 15, 2024", "Ann Lee Red → Independent Jun 1, 2024"]
}

test "a vote's form shows namesakes without their constituencies" {
  tab = open_split(["Member,Constituency,Party,From\nCy Ash,Vale,Red,2024-01-01"])
  edit_q2(tab, "Eva Oak: No")
  expect shown(tab, ".line > span").count(it => it == "Cy Ash") == 2
}
