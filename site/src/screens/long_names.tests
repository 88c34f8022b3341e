// However long a party's name is, it can be read, and keeps clear of what's beside it.
import test_tabs { BoundingBox, BrowserTab, css }
import ../fixture { open_with }
import ../rules/register { Party }
import ../split_fixture { split_register }

with test_tabs

const labour = "Social Democratic and Labour Party"

const alliance =
  "Group of the Progressive Alliance of Socialists and Democrats in the European Parliament"

fn open_renamed(name: Text, path: Str, width: Int) -> BrowserTab {
  var register = split_register()
  register.put_party(Party { ..register.parties[1], name })
  tab = open_with(register, path)
  tab.resize(width, 800)
  tab
}

fn is_inside(inner: BoundingBox, outer: BoundingBox) -> Bool {
  outer.x - 0.5 <= inner.x and inner.x + inner.width <= outer.x + outer.width + 0.5
}

// Expects each row's name and position to be whole, apart, and inside the row, which is in the
// window.
fn expect_rows(tab: BrowserTab, row: Str, position: Str, name: Str, width: Int) {
  expect tab.texts(css("{row} .party")) == [name, "Blue"]
  expect tab.texts(css("{row} {position}")) == ["No", "Aye"]
  expect not tab.overflows_horizontally(css("html, dialog, {row}, {row} *"))
  (names, positions) =
    (tab.bounding_boxes(css("{row} .party")), tab.bounding_boxes(css("{row} {position}")))
  for at, box in tab.bounding_boxes(css(row)) {
    expect box.x >= 0.0 and box.x + box.width <= F64(width)
    expect is_inside(names[at], box) and is_inside(positions[at], box)
    expect not names[at].overlaps(positions[at])
  }
}

test "a long name and its position can be read on a vote's page, and in its form" {
  set_time_limit(2m)
  (name, width) = (each(labour, alliance), each(1280, 390))
  tab = open_renamed(name, "/votes/1", width)
  expect_rows(tab, "main .benches > li", ".position", name, width)
  tab.click("Edit vote")
  expect_rows(tab, "dialog .heading", "small", name, width)
}
