// Back closes a form, so it has to ask first if anything has been entered. A test's tab says no,
// unless it's told to allow dialogs.
import test_tabs { BrowserTab, css }
import ../testing/imports { five_members }
import ../testing/page { preview_import }
import ../testing/small_parliament { open_small }

with test_tabs

type Form = new_member | member | leave | bill | question | ballot | party | merge

table clicks_to(form: Form) -> List<Text> {
  :new_member => ["Members", "Add a member"]
  :member     => ["Members", "Dan", "Edit member"]
  :leave      => ["Members", "Dan", "Add a leave"]
  :bill       => ["Votes", "Edit Roads Bill"]
  :question   => ["Votes", "Record a vote on Roads Bill"]
  :ballot     => ["Overview", "Roads Bill: Vote 25", "Edit vote"]
  :party      => ["Parties", "Edit Red"]
  :merge      => ["Members", "Dan", "Merge a duplicate"]
}

fn open_form(form: Form) -> BrowserTab {
  tab = open_small("/method")
  for label in clicks_to(form) { tab.click(label) }
  tab
}

fn fill_in(tab: BrowserTab, form: Form) {
  match form {
    :new_member => tab.type("First day in office", "2025-01-25")
    :member => tab.type("Constituency", "Docks")
    :leave => tab.type("Reason", "Ill")
    :bill => tab.type("What it would do", "Mends the roads.")
    :question => tab.type("Question", "Final passage")
    :ballot => tab.click("Ann: No")
    :party => tab.click("teal")
    :merge => tab.press_in("Duplicate", "enter")
  }
}

test "a form that has been filled in is left only if the person agrees" {
  form = each(Form.all)
  tab = open_form(form)
  fill_in(tab, form)
  shown = tab.screen()
  tab.back()
  expect tab.screen() == shown
  tab.set_allowed(:dialogs, true)
  tab.back()
  expect tab.count(css("dialog")) == 0
}

test "a form that hasn't been touched is left without a question" {
  tab = open_form(each(Form.all))
  tab.back()
  expect tab.count(css("dialog")) == 0
}

test "a date or a duplicate that's been taken back isn't asked about, but other typing is" {
  form = each(Form.leave, Form.merge, Form.member)
  tab = open_form(form)
  fill_in(tab, form)
  match form {
    :leave => tab.type("Reason", "")
    :merge => {
      tab.click("Choose another")
      tab.type("Duplicate", "Ann")
    }
    else => tab.type("Constituency", "")
  }

  tab.back()
  expect tab.count(css("dialog")) == Int(form == :member)
}

test "an import is left without a question, since its file can be chosen again" {
  tab = open_small("/method")
  tab.click("Members")
  preview_import(tab, five_members)
  expect tab.is_enabled("Save")
  tab.back()
  expect tab.count(css("dialog")) == 0
}
