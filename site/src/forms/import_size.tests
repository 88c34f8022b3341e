// A year of roll calls. To time each step in Chromium, pass this file to `stet profile`.
import test_tabs { css }
import ../testing/builders { in_2024 }
import ../testing/imports { imported }
import ../testing/page { open_with }

fn person(at: Int) -> Text { "Émile Lindqvist {at},Saltmarket North {at},Party {at % 7}" }

fn list_of_650() -> Text {
  var text = "Member,Constituency,Party,From"
  for at in 0..650 { text.add("\r\n{person(at)},2024-01-01") }
  text
}

fn year_of(ballots: [Text]) -> Text {
  var text = "Date,Bill,Question,Member,Constituency,Party,Ballot"
  for vote in 0..200 {
    motion =
      "{in_2024(1 + vote / 20, 1 + vote % 20)},\"Rail, Sea and Air {vote / 4}\",Amendment {vote}"
    for at in 0..650 {
      text.add("\r\n{motion},{person(at)},{ballots[(vote + at) % ballots.size]}")
    }
  }

  text
}

test "200 votes by 650 members are previewed and saved" with test_tabs {
  set_time_limit(5m)
  tab = open_with(imported([list_of_650()]), "/votes")
  tab.add_file("year.csv", "text/csv", year_of(["Aye", "No", "Aye", "Abstain", "Absent"]))
  tab.click("Import a spreadsheet")
  tab.type("Choose a CSV file", "year.csv")
  expect tab.texts(css("dialog h3")) == ["This would add 50 bills and 200 votes"]
  tab.click("Next page")
  expect tab.texts(css("dialog tbody tr"))[0]
    == "Rail, Sea and Air 6: Amendment 25, Feb 6, 2024 Not on record Carried 260–130 130"
  tab.click("Save")
  expect tab.texts(css(".result")) == List.filled(200, "Carried 260–130")
  expect tab.count(css("main > .alert")) == 0
}
