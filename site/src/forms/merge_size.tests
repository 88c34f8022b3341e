// A large register. To time each step in Chromium, pass this file to `stet profile`.
import test_tabs { css, role }
import ../rules/vote { Vote }
import ../testing/builders { member_of, register_of, vote_on }
import ../testing/page { open_with }

test "one of 650 members is merged, with a ballot in each of 400 votes" with test_tabs {
  set_time_limit(5m)
  members = List.filled_by(650, id => member_of(id, 1 + id % 2))

  // The duplicate is member 2, and member 0 has the same ballot in every other vote.
  votes = List.filled_by(400, id => Vote {
    ..vote_on(1 + id % 31, "{if id % 2 == 0 { "Y" } else { "-" }}N{"YN".repeat(324)}"),
    id,
  })

  tab = open_with(register_of(members, votes), "/members/0")
  tab.click("Merge a duplicate")
  expect tab.count(role(:option)) == 649
  tab.type("Duplicate", "member 2")
  tab.press("enter")
  expect tab.has_text(css("dialog .alert"), "the same ballot in 200 votes")
  tab.click("Next page")
  tab.click("Save")
  expect tab.texts(css(".stats dd + dd"))[0] == "400 of 400 votes · 1st"
  tab.click("Undo")
  expect tab.texts(css(".stats dd + dd"))[0] == "200 of 400 votes · 650th"
}
