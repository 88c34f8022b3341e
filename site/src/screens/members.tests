import test_tabs { css, wait }
import ../testing/page { column_texts, style_of }
import ../testing/small_parliament { open_small }

with test_tabs

test "the table has each member's figures, in order of attendance" {
  tab = open_small("/members")
  expect column_texts(tab, 1) == ["Ann", "Bob", "Dan", "Eve", "Cat", "Gus", "Fay"]
  expect column_texts(tab, 2) == ["Red", "Red", "Blue", "Blue", "Red", "Independent", "Blue"]
  expect column_texts(tab, 3) == [
    "5 of 5 100%", "3 of 3 100%", "5 of 5 100%", "5 of 5 100%", "4 of 5 80.0%", "3 of 5 60.0%",
    "2 of 2 100%",
  ]
  expect column_texts(tab, 4) == ["1st", "1st", "1st", "1st", "5th", "6th", "Unranked"]
  expect column_texts(tab, 5) == ["100%", "60.0%", "100%", "100%", "80.0%", "60.0%", "40.0%"]
  expect column_texts(tab, 6) == ["0", "0", "1", "0", "1", "0", "1"]
  expect column_texts(tab, 7) == [
    "4 of 4 100%", "2 of 2 100%", "3 of 4 75.0%", "5 of 5 100%", "2 of 3 66.7%", "0 of 0 –",
    "1 of 2 50.0%",
  ]
  expect column_texts(tab, 8) == ["1st", "Unranked", "3rd", "1st", "4th", "Unranked", "Unranked"]
}

test "an unranked member is last, whichever way the table is sorted" {
  tab = open_small("/members")
  for _ in 0..2 {
    tab.click(css("th button", text: "Attendance"))
    expect column_texts(tab, 1).last() == "Fay"
  }
}

test "those who are unranked for loyalty are last, whichever way that's sorted" {
  tab = open_small("/members")
  for _ in 0..2 {
    tab.click(css("th button", text: "Loyalty"))
    expect column_texts(tab, 1)[4..].sorted() == ["Bob", "Fay", "Gus"]
  }
}

test "the search is still there after a visit to a member" {
  tab = open_small("/members")
  tab.type("Search", "blue")
  wait(1s)
  tab.click("Dan")
  tab.back()
  expect column_texts(tab, 1) == ["Dan", "Eve", "Fay"]
}

test "a bar is as long as its share" {
  tab = open_small("/members")
  expect style_of(tab, "tbody tr:nth-child(5) > :nth-child(3) .meter span") == "width: 80%;"
  expect style_of(tab, "tbody tr:nth-child(5) > :nth-child(7) .meter span") == "width: 66.7%;"
}
