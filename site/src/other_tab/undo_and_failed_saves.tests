// Another tab saves while this one undoes, redoes or can't save. Neither erases the other's work.
import test_tabs { BrowserTab, css, open_tab }
import ../testing/page { add_bill, says_unsaved, stored_register }
import ../testing/small_parliament { open_small }

with test_tabs

fn shown_bills(tab: BrowserTab) -> List<Text> { tab.texts(css("article h2")).sorted() }

test "Undo in a tab that couldn't save leaves another tab's work alone" {
  first = open_small("/votes")
  second = open_tab("/votes")
  first.set_storage_full(true)
  add_bill(first, "Canals Bill")
  first.set_storage_full(false)
  add_bill(second, "Docks Bill")
  first.click("Undo")
  for tab in [first, second] { expect shown_bills(tab) == ["Docks Bill", "Roads Bill"] }
}

fn stored_bills(tab: BrowserTab) -> List<Text> {
  stored_register(tab).bills.values().map(bill => "{bill.title}").sorted()
}

type Move = add | undo | redo

data Step { is_in_first: Bool, is_storage_full: Bool, move: Move }

// A new bill's title begins with the number of the tab that added it.
fn take_step(tab: BrowserTab, step: Step, at: Int) {
  tab.set_storage_full(step.is_storage_full)
  match step.move {
    :add => add_bill(tab, "{tab.number}.{at}")
    :undo => if tab.is_enabled("Undo") { tab.click("Undo") }
    :redo => if tab.is_enabled("Redo") { tab.click("Redo") }
  }
}

test "a tab never erases another's work, and says so whenever its own isn't saved" (
  steps: [Step; 6],
) {
  set_time_limit(5m)
  (first, second) = (open_small("/votes"), open_tab("/votes"))
  for at, step in steps {
    tab = if step.is_in_first { first } else { second }
    others = stored_bills(tab).filter(title => not title.starts_with("{tab.number}."))
    take_step(tab, step, at)
    expect others.all(title => stored_bills(tab).has(title))
    for it in [first, second] {
      expect shown_bills(it) == stored_bills(it) or says_unsaved(it)
    }

    if step.move == :add {
      expect says_unsaved(tab) == (shown_bills(tab) != stored_bills(tab))
    }
  }
}
