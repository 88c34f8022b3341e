// Wherever members go by name, capitals and accents are ignored.
import test_tabs { BrowserTab, css }
import ../fixture { column_texts, four_reds, open_with }

with test_tabs

fn csv_names(tab: BrowserTab) -> List<Text> {
  tab.visit("/method")
  tab.click("Download the figures as CSV")
  tab.downloads()[0].text().lines()[1..].map(line => Text(line.cut(',').0))
}

test "de Vries and Émile come before Zoe in the ballots, their form, the CSV and a tie" {
  tab = open_with(four_reds(), "/")
  for id, name in ["Zoe", "de Vries", "Émile", "Ann"] {
    tab.visit("/members/{id}")
    tab.click("Edit member")
    tab.type("Name", name)
    tab.click("Save")
  }

  // They're all tied on Ann's page, since she shares only Q2 with them.
  expect tab.texts(css(".companions a")) == ["de Vries", "Émile", "Zoe"]
  expect tab.texts(css(".companions .gauge")).all(it => it == "1 of 1 100%")
  names: List<Text> = ["Ann", "de Vries", "Émile", "Zoe"]
  tab.visit("/votes/2")
  expect column_texts(tab, 1) == names
  tab.click("Edit vote")
  expect tab.texts(css("dialog .line > span:not(.muted)")) == names
  expect csv_names(tab) == names
}
