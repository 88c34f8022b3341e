import test_tabs { css }
import ../testing/page { column_texts, figures }
import ../testing/small_parliament { open_small }

with test_tabs

test "a new member is measured only from the day they took office" {
  tab = open_small("/members")
  tab.click("Add a member")
  tab.type("Name", "Hal")
  expect tab.is_disabled("Save")
  tab.type("First day in office", "2025-01-25")
  tab.type("Party", "Blue")
  tab.click("Save")
  expect tab.texts(css("main hgroup")) == ["Hal Blue"]
  expect tab.texts(css(".stats dd + dd"))[..2] == ["0 of 1 votes · Unranked", "0 of 5 votes"]
}

test "renaming a member keeps their record" {
  tab = open_small("/members/3")
  tab.click("Edit member")
  tab.type("Name", "Daniel")
  tab.type("Constituency", "Docks")
  tab.click("Save")
  expect tab.texts(css("main hgroup")) == ["Daniel Blue · Docks"]
  expect figures(tab) == ["100%", "100%", "75.0%", "1"]
}

test "someone who's added after a removal doesn't inherit any ballots" {
  tab = open_small("/members/6")
  tab.click("Edit member")
  tab.click("Remove member")
  expect column_texts(tab, 1) == ["Ann", "Bob", "Dan", "Eve", "Cat", "Fay"]
  tab.click("Add a member")
  tab.type("Name", "Hal")
  tab.type("First day in office", "2025-01-01")
  tab.click("Save")
  expect figures(tab)[0] == "0.0%"
}
