// However long a party's name is, it can be read, and keeps clear of what's beside it.
import test_tabs { BoundingBox, BrowserTab, css }
import ../rules/register { Party }
import ../testing/page { open_with }
import ../testing/small_parliament { small_parliament }
import ../testing/split_register { split_register }

with test_tabs

const labour = "Social Democratic and Labour Party"

const alliance =
  "Group of the Progressive Alliance of Socialists and Democrats in the European Parliament"

fn open_renamed(name: Text, path: Str, width: Int) -> BrowserTab {
  var register = split_register()
  register.put_party(Party { ..register.parties[1], name })
  tab = open_with(register, path)
  tab.resize(width, 800)
  tab
}

fn is_inside(inner: BoundingBox, outer: BoundingBox) -> Bool {
  outer.x - 0.5 <= inner.x and inner.x + inner.width <= outer.x + outer.width + 0.5
}

// Expects each row's name and position to be whole, apart, and inside the row, which is in the
// window.
fn expect_rows(tab: BrowserTab, row: Str, position: Str, name: Str, width: Int) {
  expect tab.texts(css("{row} .party")) == [name, "Blue"]
  expect tab.texts(css("{row} {position}")) == ["No", "Aye"]
  expect not tab.overflows_horizontally(css("html, dialog, {row}, {row} *"))
  (names, positions) =
    (tab.bounding_boxes(css("{row} .party")), tab.bounding_boxes(css("{row} {position}")))
  for at, box in tab.bounding_boxes(css(row)) {
    expect box.x >= 0.0 and box.x + box.width <= F64(width)
    expect is_inside(names[at], box) and is_inside(positions[at], box)
    expect not names[at].overlaps(positions[at])
  }
}

test "a long name and its position can be read on a vote's page, and in its form" {
  set_time_limit(2m)
  (name, width) = (each(labour, alliance), each(1280, 390))
  tab = open_renamed(name, "/votes/1", width)
  expect_rows(tab, "main .benches > li", ".position", name, width)
  tab.click("Edit vote")
  expect_rows(tab, "dialog .heading", "small", name, width)
}

// Every screen and dialog that names a party, with the buttons that lead to it.
table Place  | path: Str                     | clicks: List<Text> {
  overview   | "/"                           | []
  members    | "/members"                    | []
  new_member | "/members"                    | ["Add a member"]
  member     | "/members/3"                  | []
  loyalty    | "/members/3?figure=loyalty.3" | []
  correction | "/"                           | ["Correct Dan's move on Jan 12, 2025"]
  merge_list | "/members/3"                  | ["Merge a duplicate"]
  merge      | "/members/0"                  | ["Merge a duplicate"]
  vote       | "/votes/110"                  | []
  ballots    | "/votes/110"                  | ["Edit vote"]
  parties    | "/parties"                    | []
  unity      | "/parties?figure=unity.1"     | []
}

// A name that doesn't fit spills out of one of these, or is cut off by it.
const holders =
  "html, dialog, dialog p, .party, :has(> .party), .bench, .body, [role=option], [role=listbox]"

test "wherever a party is named, its name stays in its own place and runs into nothing" {
  set_time_limit(2m)
  (name, width) = (each(Text(alliance), "Unbroken".repeat(12)), each(1280, 390))
  var register = small_parliament()
  for id in [1, 2] {
    register.put_party(Party { ..register.parties[id], name: "{name} {id}" })
  }

  tab = open_with(register, "/")
  tab.resize(width, 800)
  tab.set_allowed(:dialogs, true)
  for place in Place.all {
    tab.visit(place.path)
    for label in place.clicks { tab.click(label) }
    if place == :correction {
      tab.type("First day", "2025-01-10")
      tab.click(css(".effect:first-of-type summary"))
    }

    if place == :merge { tab.click(css("[role=option] span", text: "Bob")) }
    expect tab.screen().contains(name)

    expect not tab.overflows_horizontally(css(holders))
  }
}
