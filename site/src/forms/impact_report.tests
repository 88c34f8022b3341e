import test_tabs { css }
import ../rules/vote { Vote }
import ../testing/builders { member_of, vote_on }
import ../testing/page { open_with }
import ../testing/small_parliament { defection, open_small, small_parliament }

with test_tabs

const slider = "Move the date through the votes"

test "moving a defection past a split vote shows everyone whose figures change, and why" {
  tab = open_small("/members/3")
  tab.click(defection)
  tab.type("First day", "2025-01-10")
  expect tab.texts(css("dialog h3"))
    == ["Figures change for 4 members", "1 party position changes", "Unity changes for 1 party"]
  expect tab.texts(css(".unity-change")) == ["Red 75.0% (3 of 4) → 60.0% (3 of 5)"]
  expect tab.texts(css(".effect summary")) == [
    "Dan Loyalty 75.0% (3 of 4) → 80.0% (4 of 5) Loyalty rank 3rd → 4th",
    "Ann Loyalty 100% (4 of 4) → 100% (5 of 5)",
    "Bob Loyalty 100% (2 of 2) → 100% (3 of 3) Loyalty rank Unranked → 1st",
    "Cat Rebellions 1 → 2 Loyalty 66.7% (2 of 3) → 50.0% (2 of 4) Loyalty rank 4th → 5th",
  ]
  expect tab.texts(css(".shift"))
    == ["Red on Roads Bill: Vote 10, Jan 10, 2025 Split evenly (2 aye, 2 no) → Aye (2 aye, 1 no)"]
  tab.click(css(".effect:nth-of-type(4) summary"))
  expect tab.texts(css(".remark"))
    == ["Roads Bill: Vote 10, Jan 10, 2025 No, and Red had no position. → No, while Red voted aye."]
  expect tab.count(css("dialog .band.party-blue .square")) == 4
}

test "a move that passes no vote changes nobody" {
  tab = open_small("/members/3")
  tab.click(defection)
  tab.type("First day", "2025-01-15")
  expect tab.texts(css("dialog h3")) == ["Nobody's figures change"] and tab.is_enabled("Save")
  expect tab.count(css(".same-totals")) == 0
}

test "a move that swaps one rebellion for another says why the totals stay the same" {
  var register = small_parliament()
  register.put_member(member_of(7, 2))
  register.put_vote(vote_on(13, "YYYYN--N"))
  register.put_vote(vote_on(14, "YYYNN--N"))
  tab = open_with(register, "/members/3")
  tab.click(defection)
  tab.type("First day", "2025-01-15")
  expect tab.texts(css("dialog h3"))
      == ["No member's figures change", "Unity changes for 2 parties"]
    and tab.count(css(".same-totals")) == 1
}

test "a leave changes attendance, and other members' companions if it covers a ballot" {
  tab = open_small("/members/6")
  tab.click("Add a leave")
  tab.type("First day", "2025-01-25")
  expect tab.texts(css(".effect summary")) == ["Gus Attendance 60.0% (3 of 5) → 75.0% (3 of 4)"]
  tab.type("First day", "2025-01-20")
  tab.click(css(".knock-on summary"))
  expect tab.texts(css(".knock-on li"))
    == ["Ann", "Dan", "Eve"].map(name => "{name} Closest companions' figures")
}

test "those who only move in the ranking are listed apart" {
  tab = open_small("/members/3")
  tab.click(defection)
  tab.type("First day", "2025-01-16")
  tab.click("1 member changes only in rank or companions")
  expect tab.texts(css(".knock-on li")) == ["Cat Loyalty rank 4th → 3rd"]
}

test "the slider and the date follow each other, and sliding back undoes the change" {
  tab = open_small("/members/3")
  tab.click(defection)
  expect tab.value(slider) == "2"
  tab.type(slider, "1")
  expect tab.value("First day") == "2025-01-10"
  tab.type(slider, "5")
  expect tab.value("First day") == "2025-01-26"
  tab.type("First day", "2025-01-17")
  expect tab.value(slider) == "3"
  tab.type(slider, "2")
  expect tab.value("First day") == "2025-01-12" and tab.is_disabled("Save")
}

test "the slider doesn't stick on a day that has two votes" {
  var register = small_parliament()
  register.put_vote(Vote { ..vote_on(15, "Y"), id: 200 })
  tab = open_with(register, "/members/3")
  tab.click(defection)
  tab.type(slider, "3")
  expect tab.value(slider) == "3" and tab.value("First day") == "2025-01-15"
}

test "the preview gives an attendance rank before and after" {
  tab = open_small("/members/2")
  tab.click("Add a leave")
  tab.type("First day", "2025-01-20")
  tab.type("Last day, if known", "2025-01-20")
  expect tab.texts(css(".effect summary"))
    == ["Cat Attendance 80.0% (4 of 5) → 100% (4 of 4) Attendance rank 5th → 1st"]
}

test "the preview lists the changes in every party's position, in order of date" {
  tab = open_small("/members/3")
  tab.click(defection)
  tab.type("First day", "2025-01-05")
  expect tab.texts(css(".shift")) == [
    "Blue on Roads Bill: Vote 5, Jan 5, 2025 No (0 aye, 1 no) → Split evenly (1 aye, 1 no)",
    "Red on Roads Bill: Vote 10, Jan 10, 2025 Split evenly (2 aye, 2 no) → Aye (2 aye, 1 no)",
  ]
}

test "a rebellion that moves to another party changes both parties' unity" {
  var register = small_parliament()
  register.put_member(member_of(7, 2))
  register.put_vote(vote_on(13, "YYYAN--N"))
  tab = open_with(register, "/members/3")
  tab.click(defection)
  tab.type("First day", "2025-01-15")
  expect tab.texts(css("dialog h3"))
    == ["No member's figures change", "Unity changes for 2 parties"]
  expect tab.texts(css(".unity-change"))
    == ["Red 80.0% (4 of 5) → 60.0% (3 of 5)", "Blue 50.0% (3 of 6) → 66.7% (4 of 6)"]
}
