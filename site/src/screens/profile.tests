import test_tabs { css, in_row, role }
import ../testing/page { figures, style_of }
import ../testing/small_parliament { open_small }

with test_tabs

test "a member's page has their figures and their dates" {
  tab = open_small("/members")
  tab.click("Bob")
  expect figures(tab) == ["100%", "60.0%", "100%", "0"]
  expect tab.texts(css(".stats dd + dd"))[..3]
    == ["3 of 3 votes · 1st", "3 of 5 votes", "2 of 2 votes · Unranked"]
  expect tab.texts(css(".dates li > div")) == [
    "Term of office Jan 1, 2025 to Jan 31, 2025",
    "Red From Jan 1, 2025",
    "Ill Jan 15, 2025 to Jan 20, 2025",
  ]
}

test "the timeline puts each vote under the party of the day" {
  tab = open_small("/members/3")
  expect tab.texts(css(".band-label")) == ["Red", "Blue"]
  expect [5, 10, 15, 20, 25].map(
    day => tab.attribute(css(".square[href='/votes/{100 + day}']"), "data-verdict") else ""
  ) == ["loyal", "no_position", "loyal", "loyal", "rebel"]
  expect tab.count(css(".band.party-red .square")) == 2
    and tab.count(css(".band.party-blue .square")) == 3
  tab.visit("/members/1")
  expect tab.texts(css(".band-label")) == ["Red", "On leave", "Red"]
}

test "companions are listed closest first, and each opens into the votes that they shared" {
  tab = open_small("/members/0")
  expect tab.texts(css(".companions a")) == ["Bob", "Cat", "Gus", "Dan", "Eve"]
  expect tab.texts(css(".companions .gauge"))
    == ["3 of 3 100%", "2 of 4 50.0%", "1 of 3 33.3%", "1 of 5 20.0%", "1 of 5 20.0%"]
  tab.click(in_row("Cat", "2 of 4 50.0%"))
  expect tab.texts(role(:tab)) == ["Differed (2)", "Alike (2)", "Not counted (1)"]
  tab.click("Not counted (1)")
  expect tab.texts(css("dialog .note")) == ["Ann: No. Cat: Absent."]
}

test "a newcomer has no companions yet, and a stranger has no page" {
  tab = open_small("/members/5")
  expect tab.is_visible("Nobody has yet taken part in 3 votes with this member.")
  tab.visit("/members/99")
  expect tab.is_visible("There's no such member")
}

test "a party's band is as wide as its votes" {
  tab = open_small("/members/3")
  expect style_of(tab, ".band.party-red") == "flex-grow: 2;"
  expect style_of(tab, ".band.party-blue") == "flex-grow: 3;"
}
