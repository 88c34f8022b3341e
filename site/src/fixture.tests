// A parliament that's small enough for the page tests' answers to be worked out by hand.
//
//   Jan   Ann   Bob   Cat   Dan   Eve   Fay   Gus    Red     Blue
//    5    aye   aye   no    aye   no    .     aye    aye     no
//   10    aye   aye   no    no    no    .     -      split   no
//   15    aye   leave aye   no    no    .     no     aye     no
//   20    no    leave -     aye   aye   abst  aye    no      aye
//   25    aye   aye   aye   no    aye   aye   -      aye     aye
//
// Ann, Bob and Cat are Red, Eve and Fay are Blue, and Gus is an independent. Dan moves from Red to
// Blue on the 12th, and Fay takes her seat on the 18th. It takes three votes to be ranked.
import json
import test_tabs { BrowserTab, css, open_blank_tab }
import time { Date }
import ./rules/helpers { days, jan, member_of, register_of, vote_on }
import ./rules/member { Leave, Member, newcomer }
import ./rules/party_history { Membership }
import ./rules/register { Register }
import ./rules/vote { Vote }

pub fn small_parliament() -> Register {
  var members = [
    Member { ..member_of(0, 1), name: "Ann" },
    Member {
      ..member_of(1, 1),
      name: "Bob",
      leaves: [Leave { period: days(15, 20), reason: "Ill" }],
    },
    Member { ..member_of(2, 1), name: "Cat" },
    Member { ..member_of(3, 1), name: "Dan" },
    Member { ..member_of(4, 2), name: "Eve" },
    Member { ..member_of(5, 2), name: "Fay", terms: [days(18, 31)] },
    Member { ..member_of(6, none), name: "Gus" },
  ]
  members[3].parties.add(Membership { since: jan(12), party: 2 }) catch _ {
    panic("that day is free")
  }

  votes = [
    vote_on(5, "YYNYN-Y"),
    vote_on(10, "YYNNN--"),
    vote_on(15, "Y-YNN-N"),
    vote_on(20, "N--YYAY"),
    vote_on(25, "YYYNYY-"),
  ]
  register_of(members, votes, 3)
}

pub fn open_with(register: Register, path: Str) -> BrowserTab {
  tab = open_blank_tab()
  tab.store(:local, "register", json.encode(register))
  tab.visit(path)
  tab
}

pub fn open_small(path: Str) -> BrowserTab { open_with(small_parliament(), path) }

pub fn in_2024(month: Int, day: Int) -> Date {
  Date.of(2024, month, day) else panic("there's no such day")
}

// A smaller one, in which one vote is enough to be ranked. Ann, Ben and Cy (members 0 to 2) are in
// office and Red from Jan 1, 2024, and Dee (3) is from Mar 15.
//
//                 Ann   Ben   Cy    Dee
//   Q1   Mar 1    aye   aye   no    .
//   Q2   Apr 1    aye   aye   aye   aye
pub fn four_reds() -> Register {
  members = [
    newcomer(0, "Ann", in_2024(1, 1), 1),
    newcomer(1, "Ben", in_2024(1, 1), 1),
    newcomer(2, "Cy", in_2024(1, 1), 1),
    newcomer(3, "Dee", in_2024(3, 15), 1),
  ]
  votes = [
    Vote { ..vote_on(1, "YYN-"), id: 1, question: "Q1", day: in_2024(3, 1) },
    Vote { ..vote_on(1, "YYYY"), id: 2, question: "Q2", day: in_2024(4, 1) },
  ]
  register_of(members, votes)
}

pub fn give_leave(tab: BrowserTab, member: Int, day: Str) {
  tab.visit("/members/{member}")
  tab.click("Add a leave")
  tab.type("First day", day)
  tab.type("Last day, if known", day)
  tab.click("Save")
}

// Gives one of a member's dates a new first day, and leaves the preview open.
pub fn move_start(tab: BrowserTab, member: Int, entry: Str, day: Str) {
  tab.visit("/members/{member}")
  tab.click(css(".dates button[aria-label^='Correct {entry}']"))
  tab.type("First day", day)
}

// Goes to a member's page, and returns their attendance and their simple table's, as in "1 of 2".
pub fn attendance_of(tab: BrowserTab, member: Int) -> List<Text> {
  tab.visit("/members/{member}")
  tab.texts(css(".stats dd + dd"))[..2].map(it => Text(it.cut_text(" votes").0))
}

// Returns the text in each cell of a table's column, which is counted from 1.
pub fn column_texts(tab: BrowserTab, column: Int) -> List<Text> {
  tab.texts(css("tbody tr > :nth-child({column})"))
}

// On a member's page, returns their attendance, simple attendance, loyalty and rebellions.
pub fn figures(tab: BrowserTab) -> List<Text> { tab.texts(css(".stats dd:first-of-type")) }

// Returns the sizes that a part of a drawing was given.
pub fn style_of(tab: BrowserTab, selector: Str) -> Text {
  tab.attribute(css(selector), "style") else ""
}
