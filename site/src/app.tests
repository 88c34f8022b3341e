import test_tabs { css, open_tab, role }
import ./testing/small_parliament { open_small }

with test_tabs

const screens: List<Text> = [
  "/", "/members", "/members/3", "/votes", "/votes/105", "/parties", "/method",
]

test "a figure leads to one of its votes, and Back returns to the figure" {
  tab = open_small("/members/2?figure=loyalty.2")
  tab.click(css("dialog li a"))
  expect tab.texts(css("h1")) == ["Vote 5"] and tab.count(role(:dialog)) == 0
  tab.back()
  expect tab.texts(css("dialog .note")) == ["No, while Red voted aye."]
  tab.press("escape")
  expect tab.address() == "/members/2"
}

test "an address that leads nowhere says so" {
  expect open_small("/lobbyists").is_visible("There's no such page")
  expect open_small("/votes/9").is_visible("There's no such vote")
}

test "no screen is wider than a phone" {
  set_time_limit(2m)
  tab = open_tab("/")
  tab.resize(360, 740)
  for path in screens {
    tab.visit(path.replace("105", "31"))
    expect not tab.overflows_horizontally(css("html"))
  }
}

test "nothing panics when someone clicks and types at random" {
  set_time_limit(2m)
  for path in screens {
    tab = open_small(path)
    tab.run_random_steps(20)
    tab.close()
  }
}
