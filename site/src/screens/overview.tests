import test_tabs { BrowserTab, css, open_tab, wait }
import ../rules/member { Leave, Member }
import ../rules/party_history { Membership }
import ../rules/register { Register }
import ../testing/builders { days, jan, member_of, register_of, vote_on }
import ../testing/page { open_with, style_of }
import ../testing/small_parliament { open_small, small_parliament }

with test_tabs

test "a first visit shows the fictional parliament" {
  tab = open_tab("/")
  expect tab.is_visible("Assembly of Vellmark (fictional)")
  expect tab.texts(css(".counts a")) == ["45 members", "48 votes", "6 parties"]
}

test "the lists name the right members, and never an unranked one as a rebel" {
  tab = open_small("/")
  expect tab.texts(css(".wronged li > div"))
    == ["Fay Not in office for 3 votes", "Bob On leave for 2 votes"]
  expect tab.texts(css(".wronged button")) == ["40.0%", "100%", "60.0%", "100%"]
  expect tab.texts(css(".absent a")) == ["Gus", "Cat"]
  expect tab.texts(css(".absent .gauge")) == ["3 of 5 60.0%", "4 of 5 80.0%"]
  expect tab.texts(css(".rebels a")) == ["Cat", "Dan"]
  expect tab.texts(css(".rebels .gauge")) == ["2 of 3 66.7%", "3 of 4 75.0%"]
  expect tab.texts(css(".crossings li")) == ["Dan Red → Blue Jan 12, 2025"]
}

test "a change of party can be corrected from the front page" {
  tab = open_small("/")
  tab.click("Correct Dan's move on Jan 12, 2025")
  tab.type("First day", "2025-01-16")
  tab.click("Save")
  expect tab.texts(css(".rebels a")) == ["Dan", "Cat"]
}

test "the chamber plays from the first vote to the latest, and stops when the slider is moved" {
  tab = open_small("/")
  expect tab.texts(css(".score")) == ["5–1 Carried"]
  tab.click("Play through the votes")
  expect tab.texts(css(".score")) == ["4–2 Carried"]
  wait(10s)
  expect tab.texts(css(".score")) == ["5–1 Carried"]
  tab.click("Play through the votes")
  tab.type("Vote to show", "3")
  wait(10s)
  expect tab.texts(css(".score")) == ["3–1 Carried"]
}

test "an empty register says how to begin, and each of its screens says that it's empty" {
  tab = open_with(Register("Town Council"), "/")
  expect tab.is_visible("No votes yet")
  for (link, sentence) in [
    ("Members", "There are no members yet."),
    ("Votes", "There are no bills yet."),
    ("Parties", "There are no parties yet."),
  ] {
    tab.click(link)
    expect tab.is_visible(sentence)
  }
}

test "a wronged member's line runs from the simple figure to the fair one" {
  tab = open_small("/")
  expect style_of(tab, ".wronged li:first-child .track span") == "left: 40%; width: 60%;"
}

test "the newest change of party is listed first" {
  expect open_tab("/").texts(css(".crossings button"))
    == ["Apr 13, 2026", "Mar 2, 2026", "Dec 1, 2025", "Oct 20, 2025", "Oct 20, 2025"]
}

test "a second membership of the same party isn't a crossing" {
  var register = small_parliament(), member = member_of(7, 1)
  member.parties.add(Membership { since: jan(20), party: 1 })
  register.put_member(member)
  expect open_with(register, "/").texts(css(".crossings a")) == ["Dan"]
}

test "a member who was on leave for every vote is wronged by a simple table" {
  away = Member { ..member_of(1, 1), leaves: [Leave { period: days(1, 31) }] }
  tab = open_with(register_of([member_of(0, 1), away], [vote_on(5, "Y"), vote_on(6, "Y")]), "/")
  expect tab.texts(css(".wronged > p, .wronged li > div")) == ["Member 1 On leave for 2 votes"]
  expect tab.texts(css(".wronged button")) == ["0.0%", "–"]
}

const crowded = "More than 5 members share the lowest record, so none is singled out."

// Opens a parliament of sixteen in which there's one vote, and so many members cast `ballot`.
fn open_with_dissenters(count: Int, ballot: Str) -> BrowserTab {
  members = List.filled_by(16, id => member_of(id, 1))
  open_with(register_of(members, [vote_on(5, ballot.repeat(count) + "Y".repeat(16 - count))]), "/")
}

test "six members who never vote aren't passed off as nobody standing out" {
  expect open_with_dissenters(6, "-").texts(css(".absent > p")) == [crowded]
}

test "a list says that nobody stands out only if no ranked member has lapsed" {
  (list, other, ballot) = each((".absent", ".rebels", "-"), (".rebels", ".absent", "N"))
  count = each(0..=7)
  tab = open_with_dissenters(count, ballot)
  clean = "No ranked member stands out."
  expect tab.count(css("{list} li")) == if count <= 5 { count } else { 0 }
  expect tab.texts(css("{list} > p")).join("")
    == if count == 0 { clean } else if count > 5 { crowded } else { "" }
  expect tab.texts(css("{other} > p")) == [clean]
}
