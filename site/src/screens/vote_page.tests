import test_tabs { css }
import ../testing/builders { vote_on }
import ../testing/four_reds { four_reds }
import ../testing/page { add_leave, attendance_of, column_texts, figures, move_start, open_with }
import ../testing/small_parliament { open_small, small_parliament }

with test_tabs

test "a vote shows its result, each party's position and every ballot" {
  tab = open_small("/votes/105")
  expect tab.texts(css(".score")) == ["4–2 Carried"]
  expect tab.texts(css(".count")) == ["3 aye, 1 no", "0 aye, 1 no", "1 aye, 0 no"]
  expect tab.texts(css(".position")) == ["Aye", "No"]
  expect tab.texts(css(".rebels")) == ["Rebelled: Cat"]
  expect column_texts(tab, 1) == ["Ann", "Bob", "Cat", "Dan", "Eve", "Gus"]
  expect column_texts(tab, 2) == ["Red", "Red", "Red", "Red", "Blue", "Independent"]
  expect column_texts(tab, 3) == ["Aye", "Aye", "No", "Aye", "No", "Aye"]
  expect column_texts(tab, 4)
    == ["With party", "With party", "Rebelled", "With party", "With party", "Independent"]
}

test "a party that split evenly has no position and no rebels" {
  tab = open_small("/votes/105")
  tab.click("Later")
  expect tab.texts(css(".score")) == ["2–3 Lost"]
  expect tab.texts(css(".position")) == ["Split evenly", "No"]
  expect tab.count(css(".rebels")) == 0 and tab.count(css(".seat .rebel")) == 0
}

test "the chamber draws each seat in its party's color, with its ballot" {
  tab = open_small("/votes/120")
  drawn = [
    ("red", "no"), ("red", "on_leave"), ("red", "absent"), ("blue", "aye"), ("blue", "abstain"),
    ("none", "aye"),
  ]
  expect drawn.map(((color, look)) => tab.count(css(".seat.party-{color} [data-look={look}]")))
    == [1, 1, 1, 2, 1, 1]
  expect tab.attribute(css(".seat:has(.rebel)"), "data-tip")
    == "Fay: Abstain, while Blue voted aye."
}

test "a ballot from someone on leave is pointed out, and counts only in the result" {
  var register = small_parliament()
  register.put_vote(vote_on(15, "YYYNN-N"))
  tab = open_with(register, "/votes/115")
  expect tab.has_text(
    css(".alert"),
    "1 ballot is set aside, since the register says that Bob (on leave)",
  )
  expect tab.texts(css(".score")) == ["3–3 Lost"] and tab.texts(css(".count"))[0] == "2 aye, 0 no"
}

test "a party that mostly abstained has that position, and one with no majority has none" {
  var register = small_parliament()
  register.put_vote(vote_on(26, "AAYYAA-"))
  register.put_vote(vote_on(7, "YYNA---"))
  tab = open_with(register, "/votes/126")
  expect tab.texts(css(".position")) == ["Abstain", "Abstain"]
  expect tab.attribute(css(".party-red.seat:has(.rebel)"), "data-tip")
    == "Cat: Aye, while Red abstained."
  tab.visit("/votes/107")
  expect tab.texts(css(".position")) == ["No majority", "Nobody voted"]
}

test "a leave takes a ballot out of the party's count and the figures, but not out of the result" {
  tab = open_with(four_reds(), "/")
  add_leave(tab, 1, "2024-03-01", "2024-03-01")
  tab.visit("/votes/1")
  expect tab.texts(css(".score")) == ["2–1 Carried"]
  expect tab.texts(css("main > .alert")) == [
    "1 ballot is set aside, since the register says that Ben (on leave) couldn't attend. The result "
      + "includes it, but no party's count or member's figures do. Either the ballot or the dates "
      + "need correcting.",
  ]
  expect tab.texts(css(".count, .position")) == ["1 aye, 1 no", "Split evenly"]
  tab.click("Edit vote")
  expect tab.texts(css(".total")) == ["Carried: 2 aye, 1 no"]
  tab.visit("/votes")
  expect tab.texts(css(".result")) == ["Carried 2–1", "Carried 4–0"]
  tab.visit("/members/2")
  expect figures(tab)[3] == "0"
  expect attendance_of(tab, 1)[0] == "1 of 1"
}

test "a vote whose ballots are all set aside keeps its result, and still counts" {
  tab = open_with(four_reds(), "/")
  for member in [0, 1] { add_leave(tab, member, "2024-03-01", "2024-03-01") }
  for (member, entry, day) in [
    (2, "Term", "2024-03-02"), (3, "Term", "2024-01-01"), (3, "Red", "2024-01-01"),
  ] {
    move_start(tab, member, entry, day)
    tab.click("Save")
  }

  tab.visit("/votes/1")
  expect tab.texts(css(".score")) == ["2–1 Carried"] and tab.texts(css(".count")) == ["0 aye, 0 no"]
  expect tab.has_text(css("main > .alert"), "The result includes them")
  tab.visit("/votes")
  expect tab.texts(css(".result"))[0] == "Carried 2–1"
  expect [0, 1, 2, 3].map(id => attendance_of(tab, id)[0])
    == ["1 of 1", "1 of 1", "1 of 1", "1 of 2"]
}
