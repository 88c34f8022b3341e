import test_tabs { css }
import ../testing/small_parliament { open_small }

test "a leave that covers a ballot is pointed out before it's saved, and afterward" with test_tabs {
  tab = open_small("/members/0")
  expect tab.count(css(".set-aside")) == 0
  tab.click("Add a leave")
  tab.type("First day", "2025-01-20")
  expect tab.has_text(css("dialog .alert"), "2 ballots of this member's would be set aside")
  tab.click("Save")
  expect tab.has_text(css(".set-aside"), "2 ballots are set aside")
  tab.click("Overview")
  tab.click(css(".set-aside summary"))
  expect tab.texts(css(".set-aside li"))
    == ["Ann in Roads Bill: Vote 20", "Ann in Roads Bill: Vote 25"]
}
