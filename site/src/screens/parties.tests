import test_tabs { css, in_row, role }
import ../testing/small_parliament { open_small }

with test_tabs

test "each party has its position on every vote, and its unity" {
  tab = open_small("/parties")
  stances = ["red", "blue"].map(
    color => [105, 110, 115, 120, 125]
      .map(id => tab.attribute(css(".party-{color} a[href='/votes/{id}']"), "data-stance") else "")
      .join(" ")
  )
  expect stances == ["aye split aye no aye", "no no no aye aye"]
  expect tab.count(css("li.party-red .has-rebels")) == 1
    and tab.count(css("li.party-blue .has-rebels")) == 2
  expect tab.texts(css(".gauge")) == ["3 of 4 75.0%", "3 of 5 60.0%"]
  tab.click(in_row("Red", "3 of 4 75.0%"))
  expect tab.texts(role(:tab)) == ["Had rebels (1)", "United (3)", "No position (1)"]
  expect tab.texts(css("dialog .note")) == ["Aye (3 aye, 1 no)."]
}

test "a party can be added and removed, unless someone has belonged to it" {
  tab = open_small("/parties")
  tab.click("Add a party")
  tab.type("Name", "Pirates")
  tab.click("teal")
  tab.click("Save")
  expect tab.texts(css("li.party-teal h2")) == ["Pirates"]
  tab.click("Edit Pirates")
  tab.click("Remove party")
  tab.click("Edit Red")
  tab.click("Remove party")
  expect tab.is_visible("Members have belonged to this party, so it has to stay in the register.")
  expect tab.texts(css(".parties > li > div > h2")) == ["Red", "Blue"]
}
