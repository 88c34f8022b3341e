// Typing in a large register. A page's clock is simulated, so a field that stalls at each letter
// shows as a test that runs out of time. To time each letter, pass this file to `stet profile`.
import random
import test_tabs { BrowserTab, css }
import ../rules/member { Leave, Member, newcomer }
import ../rules/period { Period }
import ../rules/register { Register }
import ../rules/vote { Vote }
import ../testing/builders { in_2024, register_of }
import ../testing/page { open_with }

with test_tabs

// 650 members in two parties with no rebels, and a vote a day for 400 days. Turnout is 85%, but
// member 0 never misses a vote, and so is one of most members' closest companions.
fn large_register() -> Register {
  var rng = random.new(1)
  first = in_2024(1, 1)
  members = List.filled_by(650, id => newcomer(id, "Member {id}", first, 1 + id % 2))
  votes = List.filled_by(400, at => {
    day = first.plus_days(at) else panic("there's such a day")
    var vote = Vote { id: at, bill: 50, question: "Vote {at}", day }
    for id in 0..650 {
      if id == 0 or rng.below(100) < 85 {
        vote.ballots[id] = if id % 2 == 0 { :aye } else { :no }
      }
    }

    vote
  })

  register_of(members, votes)
}

fn enter_march(tab: BrowserTab) {
  tab.type("Last day, if known", "2024-03-31")
  tab.type("First day", "2024-03-01")
}

test "a leave's reason is typed without holding up the page, or changing its preview" {
  set_time_limit(2m)
  reason = "Attending the NATO Parliamentary Assembly"
  tab = open_with(large_register(), "/members/0")
  tab.click("Add a leave")
  enter_march(tab)
  report = tab.texts(css("dialog h3, dialog summary, dialog .alert"))
  expect report.has(
    "Member 0 Attendance 100% (400 of 400) → 100% (369 of 369) Loyalty 100% (400 of 400) → 100% (369 of 369) Closest companions' figures"
  )
  for _ in 0..5 { tab.type("Reason", reason) }
  expect tab.texts(css("dialog h3, dialog summary, dialog .alert")) == report
  tab.click("Save")
  expect tab.texts(css(".dates li > div"))[2] == "{reason} Mar 1, 2024 to Mar 31, 2024"
}

// At 0.8 s a letter, a test that types these runs out of time.
const words: Text = "Some words. ".repeat(25)

const correct_leave = "Correct Leave: Jun 1, 2024 to Jun 30, 2024"

table Field        | path: Str    | button: Str       | label: Str {
  new_reason       | "/members/0" | "Add a leave"     | "Reason"
  corrected_reason | "/members/0" | correct_leave     | "Reason"
  reason_alone     | "/members/0" | correct_leave     | "Reason"
  member_name      | "/members/0" | "Edit member"     | "Name"
  bill_title       | "/votes"     | "Edit Roads Bill" | "Title"
  party_name       | "/parties"   | "Edit Red"        | "Name"
}

test "no field that takes words holds up the page at each letter" {
  set_time_limit(4m)
  field = each(Field.all)
  var register = large_register()
  leaves = [Leave { period: Period { first: in_2024(6, 1), last: in_2024(6, 30) } }]
  register.put_member(Member { ..register.members[0], leaves })
  tab = open_with(register, field.path)
  tab.click(field.button)
  if field == :new_reason { enter_march(tab) }
  if field == :corrected_reason { tab.type("First day", "2024-05-01") }

  tab.type(field.label, words)
  expect tab.value(field.label) == words
}

test "nor does a vote's question, beside 650 ballots" {
  set_time_limit(4m)
  tab = open_with(large_register(), "/votes/0")
  tab.click("Edit vote")

  // Measuring moves the test to Chromium. The simulated browser is itself slow at so large a form.
  expect not tab.overflows_horizontally(css("dialog"))
  tab.type("Question", words)
  expect tab.value("Question") == words
}
