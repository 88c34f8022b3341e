import test_tabs { css, in_row, role }
import ../fixture { open_small }

with test_tabs

test "attendance opens into the votes that were missed, attended and not counted" {
  tab = open_small("/members")
  tab.click(in_row("Bob", "3 of 3 100%"))
  expect tab.texts(role(:tab)) == ["Missed (0)", "Attended (3)", "Not counted (2)"]
  expect tab.texts(css("dialog .summary")) == [
    "Took part in 3 of 3 votes held while in office and not on leave. That's joint 1st of 6 ranked.",
  ]
  expect tab.texts(css("dialog .note"))
    == ["Aye, with Red.", "Aye, and Red had no position.", "Aye, with Red."]
  tab.click("Not counted (2)")
  expect tab.texts(css("dialog li a")) == ["Roads Bill: Vote 15", "Roads Bill: Vote 20"]
  expect tab.texts(css("dialog .note")) == ["On leave.", "On leave."]
  tab.click("Close")
  expect tab.count(role(:dialog)) == 0 and tab.address() == "/members"
}

test "a defector's rebellion names the party of that day, and Back closes it" {
  tab = open_small("/members")
  tab.click(in_row("Dan", "1"))
  expect tab.texts(css("dialog .share")) == ["75.0%"]
  expect tab.texts(css("dialog .note")) == ["No, while Blue voted aye."]
  tab.click("With party (3)")
  expect tab.texts(css("dialog .note")) == ["Aye, with Red.", "No, with Blue.", "Aye, with Blue."]
  tab.back()
  expect tab.count(role(:dialog)) == 0
}

test "a simple table's figure shows what it counts unfairly" {
  tab = open_small("/members")
  tab.click(in_row("Fay", "40.0%"))
  expect tab.texts(role(:tab)) == ["Missed (0)", "Attended (2)", "Unfairly counted (3)"]
}

test "a link to an unranked figure says why, and one to nobody opens nothing" {
  tab = open_small("/members?figure=loyalty.5")
  expect tab.has_text(css("dialog .summary"), "too few to be ranked, which takes 3")
  tab.visit("/members?figure=loyalty.99")
  expect tab.count(role(:dialog)) == 0
}
