// Wherever members go by name, capitals and accents are ignored.
import json
import test_tabs { BrowserTab, css, open_blank_tab }
import ../rules/member { Leave, Member }
import ../rules/party_history { Membership }
import ../testing/builders { days, jan, member_of, register_of, vote_on }
import ../testing/four_reds { four_reds }
import ../testing/page { column_texts, download, open_with, store }

with test_tabs

fn csv_names(tab: BrowserTab) -> List<Text> {
  download(tab, "Download the figures as CSV").lines()[1..].map(line => Text(line.cut(',').0))
}

test "de Vries and Émile come before Zoe in the ballots, their form, the CSV and a tie" {
  tab = open_with(four_reds(), "/")
  for id, name in ["Zoe", "de Vries", "Émile", "Ann"] {
    tab.visit("/members/{id}")
    tab.click("Edit member")
    tab.type("Name", name)
    tab.click("Save")
  }

  // They're all tied on Ann's page, since she shares only Q2 with them.
  expect tab.texts(css(".companions a")) == ["de Vries", "Émile", "Zoe"]
  expect tab.texts(css(".companions .gauge")).all(it => it == "1 of 1 100%")
  names: List<Text> = ["Ann", "de Vries", "Émile", "Zoe"]
  tab.visit("/votes/2")
  expect column_texts(tab, 1) == names
  tab.click("Edit vote")
  expect tab.texts(css("dialog .line > span:not(.muted)")) == names
  tab.click("Cancel")
  expect csv_names(tab) == names
}

// These are in the right order, which was worked out by hand. One has a combining accent.
const in_order: List<Text> = [
  "Åberg", "ANN", "Ann", "ann", "Änne", "de Vries", "Dean", "E\u{301}douard", "Emile", "Émile",
  "Łukasz", "Lund", "Ørsted", "Otto", "van Dijk", "Zoe", "Ωμέγα", "Ёлкин", "Елова",
]

// Draws a place in that list.
type Pick = Int where 0 <= it < 19

test "every list that goes by name, or breaks a tie by it, has the same order" (picks: [Pick; 4]) {
  set_time_limit(10m)

  // All four have the same record, with a leave, an absence and a change of party.
  members = List.filled_by(4, id => {
    var member = Member { ..member_of(id, 1), name: in_order[picks[id]] }
    member.leaves.push(Leave { period: days(7, 7) })
    member.parties.add(Membership { since: jan(20), party: 2 })
    member
  })

  // A fifth member casts the ballots that make those votes count, and comes first everywhere.
  votes = [vote_on(5, "YYYYY"), vote_on(6, "----Y"), vote_on(7, "----Y")]
  other = Member { ..member_of(4, 1), name: "Aaron" }
  tab = open_with(register_of(members + [other], votes), "/")
  names = picks.sorted().map(at => in_order[at])
  for list in [".wronged a", ".crossings a", ".absent a"] { expect tab.texts(css(list)) == names }
  for link in ["Roads Bill: Vote 7", "Members"] {
    tab.click(link)
    expect column_texts(tab, 1)[1..] == names
  }

  expect csv_names(tab)[1..] == names
}

test "sorting a table by its members ignores capitals and accents, in any browser's language" {
  members = List.filled_by(4, id => Member {
    ..member_of(id, 1),
    name: ["Zoe", "Åberg", "Émile", "de Vries"][id],
  })

  tab = open_blank_tab()
  tab.set_language("sv")
  store(tab, json.encode(register_of(members, [vote_on(5, "Y-Y-")])))
  tab.visit(each("/members", "/votes/105"))
  tab.click(css("th button", text: "Member"))
  expect column_texts(tab, 1) == ["Åberg", "de Vries", "Émile", "Zoe"]
}
