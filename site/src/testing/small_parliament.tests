// A parliament that's small enough for the page tests' answers to be worked out by hand.
//
//   Jan   Ann   Bob   Cat   Dan   Eve   Fay   Gus    Red     Blue
//    5    aye   aye   no    aye   no    .     aye    aye     no
//   10    aye   aye   no    no    no    .     -      split   no
//   15    aye   leave aye   no    no    .     no     aye     no
//   20    no    leave -     aye   aye   abst  aye    no      aye
//   25    aye   aye   aye   no    aye   aye   -      aye     aye
//
// Ann, Bob and Cat are Red, Eve and Fay are Blue, and Gus is an independent. Dan moves from Red to
// Blue on the 12th, and Fay takes her seat on the 18th. It takes three votes to be ranked.
import test_tabs { BrowserTab }
import ../rules/member { Leave, Member }
import ../rules/party_history { Membership }
import ../rules/register { Register }
import ./builders { days, jan, member_of, register_of, vote_on }
import ./page { open_with }

// The button on Dan's page that corrects his move.
pub const defection = "Correct Blue: From Jan 12, 2025"

pub fn small_parliament() -> Register {
  var members = [
    Member { ..member_of(0, 1), name: "Ann" },
    Member {
      ..member_of(1, 1),
      name: "Bob",
      leaves: [Leave { period: days(15, 20), reason: "Ill" }],
    },
    Member { ..member_of(2, 1), name: "Cat" },
    Member { ..member_of(3, 1), name: "Dan" },
    Member { ..member_of(4, 2), name: "Eve" },
    Member { ..member_of(5, 2), name: "Fay", terms: [days(18, 31)] },
    Member { ..member_of(6, none), name: "Gus" },
  ]
  members[3].parties.add(Membership { since: jan(12), party: 2 }) catch _ {
    panic("that day is free")
  }

  votes = [
    vote_on(5, "YYNYN-Y"),
    vote_on(10, "YYNNN--"),
    vote_on(15, "Y-YNN-N"),
    vote_on(20, "N--YYAY"),
    vote_on(25, "YYYNYY-"),
  ]
  register_of(members, votes, 3)
}

pub fn open_small(path: Str) -> BrowserTab { open_with(small_parliament(), path) }
