import test_tabs { BrowserTab, css }
import ../rules/model { Day, Person, counted_days, parliament_of }
import ../rules/party_history { Membership }
import ../testing/builders { jan }
import ../testing/four_reds { four_reds }
import ../testing/page { attendance_of, move_start, open_with }

with test_tabs

const gap = "no party for 1 vote, before their first membership begins on Mar 15, 2024. "
  + "Until then, they count as an independent."

fn on_page(tab: BrowserTab) -> List<Text> { tab.texts(css("main > .late-membership")) }

fn in_preview(tab: BrowserTab) -> List<Text> { tab.texts(css("dialog .late-membership")) }

fn open_with_early_term() -> BrowserTab {
  tab = open_with(four_reds(), "/")
  move_start(tab, 3, "Term", "2024-01-01")
  tab
}

test "a term that's moved before the first membership is pointed out, until that's moved too" {
  tab = open_with_early_term()
  expect in_preview(tab) == ["With these dates, Dee would have {gap}"] and on_page(tab).is_empty()
  tab.click("Save")
  expect on_page(tab) == ["Dee has {gap}"]
  expect tab.texts(css(".band-label")) == ["Independent", "Red"]
  expect attendance_of(tab, 3)[0] == "1 of 2"

  move_start(tab, 3, "Red", "2024-03-01")
  expect in_preview(tab).is_empty()
  tab.click("Save")
  expect on_page(tab).is_empty()
}

test "a correction that leaves them so says so too, unless it excuses them from those votes" {
  tab = open_with_early_term()
  tab.click("Save")
  tab.click("Add a leave")
  tab.type("First day", "2024-06-01")
  expect in_preview(tab) == ["With these dates, Dee would have {gap}"]
  tab.type("First day", "2024-03-01")
  expect in_preview(tab).is_empty()
}

test "someone whose first membership is as an independent has nothing pointed out" {
  tab = open_with_early_term()
  tab.click("Save")
  move_start(tab, 3, "Red", "2024-03-15")
  tab.type("Party", "Independent")
  expect in_preview(tab).is_empty()
  tab.click("Save")
  expect on_page(tab).is_empty()
}

test "the preview and the page count the model's votes before a first membership" (
  people: [Person; 2],
  joins: Day,
  is_in_party: Bool,
) {
  set_time_limit(5m)
  var register = parliament_of(people, 1)
  var member = copy (register.members.get(0) else panic("there's a member 0"))
  member.parties.correct(1, Membership { since: jan(20), party: people[0].second_party })
  register.put_member(member)

  count = counted_days(people).count(day => day < joins and people[0].could_vote(day))
  words = "no party for {count.with_noun("vote", "votes")}, before their first membership begins on Jan {joins}, 2025"
  expected: List<Bool> = if is_in_party and count > 0 { [true] } else { [] }

  tab = open_with(register, "/members/0")
  tab.click(css(".dates li:nth-child(2) button"))
  tab.type("Party", if is_in_party { "Red" } else { "Independent" })
  tab.type("First day", "2025-01-0{joins}")
  expect in_preview(tab).map(it => it.contains(words)) == expected
  tab.click("Save")
  expect on_page(tab).map(it => it.contains(words)) == expected
}
