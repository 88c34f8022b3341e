// However many votes there are, each has a square that can be read by the key.
import test_tabs { BoundingBox, BrowserTab, css }
import ../testing/builders { in_2024 }
import ../testing/page { open_with }
import ../testing/split_register { ann_of_north_east, eva, split_register }

with test_tabs

const red = ".parties > li:nth-child(1)"
const blue = ".parties > li:nth-child(2)"

// After Q1 to Q4 there's a vote a day, in which only Cy Ash votes aye and only Di Elm votes no.
fn open_with_votes(count: Int, path: Str, width: Int) -> BrowserTab {
  var roll_call = "Date,Bill,Question,Member,Ballot"
  for at in 0..count - 4 {
    vote = "{in_2024(9, 1).plus_days(at) else panic("there's such a day")},Roads,Q{at + 5}"
    roll_call.add("\n{vote},Cy Ash,aye\n{vote},Di Elm,no")
  }

  tab = open_with(split_register(if count > 4 { [roll_call] } else { [] }), path)
  tab.resize(width, 800)
  tab
}

// A hollow square's outline takes 3 pixels, and it looks solid unless there's more than that
// inside.
fn is_readable(square: BoundingBox) -> Bool { square.width >= 7.0 and square.height >= 7.0 }

fn readable(tab: BrowserTab, selector: Str) -> Int {
  if tab.count(css(selector)) == 0 {
    0
  } else {
    tab.bounding_boxes(css(selector)).count(is_readable)
  }
}

test "a party's Ayes can be told from its Noes in years of votes" {
  set_time_limit(2m)
  count = each(250, 600)
  tab = open_with_votes(count, "/parties", each(1280, 390))
  expect [blue, red].map(row => ["aye", "no"].map(it => readable(tab, "{row} [data-stance={it}]")))
    == [[2, count - 2], [count - 2, 2]]
}

test "a member's ballots can be told from their absences, and the slider still moves the date" {
  set_time_limit(2m)
  tab = open_with_votes(600, "/members/{eva}", each(1280, 390))
  expect ["loyal", "absent"].map(it => readable(tab, ".timeline [data-verdict={it}]")) == [3, 597]
  tab.click("Correct Blue: From Jan 1, 2024")
  expect ["loyal", "absent"].map(it => readable(tab, "dialog .timeline [data-verdict={it}]"))
    == [3, 597]
  tab.type("Move the date through the votes", "599")
  expect tab.value("First day") == "2026-04-19"
}

// Scrolls to the last square, and expects all to be readable, apart and within reach.
fn expect_squares(tab: BrowserTab, row: Str, count: Int, width: Int) {
  squares = tab.bounding_boxes(css("{row} .square"))
  expect squares.size == count and squares.all(is_readable)
  for at in 1..count { expect not squares[at].overlaps(squares[at - 1]) }
  expect not tab.overflows_horizontally(css("html, dialog"))

  tab.scroll_by(css(row), -1e6, 0.0)
  expect tab.bounding_boxes(css("{row} .square"))[0].x >= 0.0
  tab.scroll_by(css(row), 1e6, 0.0)
  expect tab.bounding_boxes(css("{row} .square")).all(it => it.x + it.width <= F64(width))
}

test "wherever there are squares, every vote has one that can be read, on a desk or a phone" {
  set_time_limit(5m)
  (count, width) = (each(4, 36, 100, 1500), each(1280, 390))
  tab = open_with_votes(count, "/parties", width)
  for row in [red, blue] { expect_squares(tab, "{row} .squares", count, width) }

  // Ann was out of office at first, and the correction gives her a band of one vote.
  tab.visit("/members/{ann_of_north_east}")
  expect_squares(tab, "main .strip", count, width)
  tab.click("Correct Blue: From Jun 1, 2024")
  tab.type("First day", "2024-07-02")
  expect_squares(tab, "dialog .strip", count, width)
}

// Expects the membership to begin over the thumb of a slider that's at this stop, out of 600.
fn expect_over_thumb(tab: BrowserTab, stop: Int) {
  strip = tab.bounding_box(css("dialog .strip"))
  joined = tab.bounding_boxes(css("dialog .band"))[1]
  expect (joined.x - (strip.x + strip.width * F64(stop) / 600.0)).abs() < 2.0
}

test "the strip opens at the date that's being corrected, and follows the slider" {
  set_time_limit(2m)
  tab = open_with_votes(600, "/members/{eva}", each(1280, 390))
  tab.click("Correct Blue: From Jan 1, 2024")
  for stop in [450, 150] {
    tab.type("Move the date through the votes", "{stop}")
    expect_over_thumb(tab, stop)
  }

  tab.click("Save")
  tab.click("Correct Blue: From Jan 25, 2025")
  expect_over_thumb(tab, 150)
}
