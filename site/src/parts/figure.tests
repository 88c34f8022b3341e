import test_tabs { BrowserTab, css, in_row, role }
import ../testing/small_parliament { open_small }

with test_tabs

test "attendance opens into the votes that were missed, attended and not counted" {
  tab = open_small("/members")
  tab.click(in_row("Bob", "3 of 3 100%"))
  expect tab.texts(role(:tab)) == ["Missed (0)", "Attended (3)", "Not counted (2)"]
  expect tab.texts(css("dialog .summary")) == [
    "Took part in 3 of 3 votes held while in office and not on leave. That's joint 1st of 6 ranked.",
  ]
  expect tab.texts(css("dialog .note"))
    == ["Aye, with Red.", "Aye, and Red had no position.", "Aye, with Red."]
  tab.click("Not counted (2)")
  expect tab.texts(css("dialog li a")) == ["Roads Bill: Vote 15", "Roads Bill: Vote 20"]
  expect tab.texts(css("dialog .note")) == ["On leave.", "On leave."]
  tab.click("Close")
  expect tab.count(role(:dialog)) == 0 and tab.address() == "/members"
}

test "a defector's rebellion names the party of that day, and Back closes it" {
  tab = open_small("/members")
  tab.click(in_row("Dan", "1"))
  expect tab.texts(css("dialog .share")) == ["75.0%"]
  expect tab.texts(css("dialog .note")) == ["No, while Blue voted aye."]
  tab.click("With party (3)")
  expect tab.texts(css("dialog .note")) == ["Aye, with Red.", "No, with Blue.", "Aye, with Blue."]
  tab.back()
  expect tab.count(role(:dialog)) == 0
}

test "a simple table's figure shows what it counts unfairly" {
  tab = open_small("/members")
  tab.click(in_row("Fay", "40.0%"))
  expect tab.texts(role(:tab)) == ["Missed (0)", "Attended (2)", "Unfairly counted (3)"]
}

test "a link to an unranked figure says why, and one to nobody opens nothing" {
  tab = open_small("/members?figure=loyalty.5")
  expect tab.has_text(css("dialog .summary"), "too few to be ranked, which takes 3")
  tab.visit("/members?figure=loyalty.99")
  expect tab.count(role(:dialog)) == 0
}

// Clicks a figure, and returns whose it is, what it is, its value and its groups of votes.
fn opened(tab: BrowserTab, selector: Str) -> Text {
  tab.click(css(selector))
  shown = tab.texts(css("dialog hgroup, dialog .share")) + tab.texts(role(:tab))
  tab.click("Close")
  shown.join(", ")
}

const cat_attendance = "Cat Attendance, 80.0%, Missed (1), Attended (4), Not counted (0)"

const cat_simple =
  "Cat Attendance in a simple table, 80.0%, Missed (1), Attended (4), Unfairly counted (0)"

const cat_loyalty = "Cat Party loyalty, 66.7%, Rebelled (1), With party (2), Not counted (2)"

test "each figure in the members' table opens its own votes" {
  tab = open_small("/members")
  expect [3, 4, 5, 6, 7, 8].map(
    at => opened(tab, "tbody tr:nth-child(5) > :nth-child({at}) button")
  ) == [cat_attendance, cat_attendance, cat_simple, cat_loyalty, cat_loyalty, cat_loyalty]
}

test "each figure on a member's page opens its own votes" {
  tab = open_small("/members/2")
  expect [1, 2, 3, 4].map(at => opened(tab, ".stats > :nth-child({at}) button"))
    == [cat_attendance, cat_simple, cat_loyalty, cat_loyalty]
}

test "each figure on the front page opens its own votes" {
  tab = open_small("/")
  expect opened(tab, ".absent li:nth-child(2) button") == cat_attendance
  expect opened(tab, ".rebels li:first-child button") == cat_loyalty
  expect opened(tab, ".wronged li:first-child button:first-child")
    == "Fay Attendance in a simple table, 40.0%, Missed (0), Attended (2), Unfairly counted (3)"
  expect opened(tab, ".wronged li:first-child button:last-child")
    == "Fay Attendance, 100%, Missed (0), Attended (2), Not counted (3)"
}

test "a loyalty rank is given among those who are ranked for loyalty" {
  expect open_small("/members?figure=loyalty.3").texts(css("dialog .summary")) == [
    "Sided with the party of the day in 3 of 4 votes on which it had a position. That's 3rd of 4 ranked.",
  ]
}
