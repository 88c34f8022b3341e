// Tries every form that names a member, a bill or a party beside every kind of change to them.
// Registers are compared by name, as a person would, since a number can pass to another record.
import json
import test_tabs { BrowserTab, css }
import ../rules/member { Leave, Member, newcomer }
import ../rules/period { Period }
import ../rules/register { Bill, Party, Register }
import ../testing/builders { in_2024 }
import ../testing/page { open_with, store, stored, stored_register }
import ../testing/split_register { cy, di, eva, split_register }
import ../words { party_name, vote_title }

with test_tabs

const canals = 2
const green = 3

// Canals and Green are unused, so they can be removed.
fn first_register() -> Register {
  var register = split_register()
  register.put_bill(Bill { id: canals, title: "Canals" })
  register.put_party(Party { id: green, name: "Green", color: :green })
  register
}

fn facts(register: Register) -> List<Text> {
  var found = register.votes.values().map(vote => "{vote_title(register, vote)} on {vote.day}")
  for id, member in register.members {
    for it in member.terms { found.push("{member.name} in office from {it.first}") }
    for it in member.leaves { found.push("{member.name} away from {it.period.first}") }
    for it in member.parties.memberships {
      found.push("{member.name} joins {party_name(register, it.party)} on {it.since}")
    }

    for _, vote in register.votes {
      choice = vote.ballots.get(id) else continue
      found.push("{member.name} {choice.name} in {vote_title(register, vote)}")
    }
  }

  found
}

fn differences(before: Register, after: Register) -> List<Text> {
  (was, now) = (facts(before), facts(after))
  now.filter(it => not was.has(it)).map(it => "+ {it}")
    + was.filter(it => not now.has(it)).map(it => "- {it}")
}

type Form = ballot | absence | new_vote | leave | membership | new_member | merge

fn fill_in(form: Form) -> BrowserTab {
  tab = open_with(first_register(), match form {
    :ballot => "/votes/2"
    :absence => "/votes/1"
    :new_vote => "/votes"
    :new_member => "/members"
    else => "/members/{eva}"
  })

  match form {
    :ballot | :absence => {
      tab.click("Edit vote")
      tab.click(if form == :ballot { "Eva Oak: No" } else { "Eva Oak: Absent" })
    }
    :new_vote => {
      tab.click("Record a vote on Roads")
      tab.type("Question", "Q5")
      tab.type("Bill", "Canals")
      tab.type("Date", "2024-09-02")
      tab.click("Eva Oak: Aye")
    }
    :leave | :membership => {
      tab.click("Add a {form.name}")
      tab.type("First day", "2025-01-01")
      if form == :membership { tab.type("Party", "Green") }
    }
    :new_member => {
      tab.click("Add a member")
      tab.type("Name", "Hal")
      tab.type("First day in office", "2025-01-01")
      tab.type("Party", "Green")
    }
    :merge => {
      tab.click("Merge a duplicate")
      tab.click(css("[role=option] span", text: "Di Elm of East"))
    }
  }

  tab
}

fn entered_in(form: Form) -> List<Text> {
  match form {
    :ballot => ["+ Eva Oak no in Roads: Q2"]
    :absence => ["- Eva Oak aye in Roads: Q1"]
    :new_vote => ["+ Canals: Q5 on 2024-09-02", "+ Eva Oak aye in Canals: Q5"]
    :leave => ["+ Eva Oak away from 2025-01-01"]
    :membership => ["+ Eva Oak joins Green on 2025-01-01"]
    :new_member => ["+ Hal in office from 2025-01-01", "+ Hal joins Green on 2025-01-01"]
    :merge => [
      "+ Eva Oak no in Roads: Q2",
      "- Di Elm in office from 2024-01-01",
      "- Di Elm joins Blue on 2024-01-01",
      "- Di Elm aye in Roads: Q1",
      "- Di Elm no in Roads: Q2",
      "- Di Elm no in Roads: Q3",
      "- Di Elm aye in Roads: Q4",
    ]
  }
}

// What the other tab does, and the forms that may then refuse. All the others have to save.
table Upset      | may_stop: List<Form> {
  eva_removed    | [:ballot, :absence, :new_vote, :leave, :membership, :merge]
  eva_replaced   | [:ballot, :absence, :new_vote, :leave, :membership, :merge]
  eva_on_leave   | [:ballot, :new_vote]
  eva_retired    | [:ballot, :new_vote]
  di_replaced    | [:merge]
  bill_removed   | [:new_vote]
  bill_replaced  | [:new_vote]
  party_removed  | [:membership, :new_member]
  party_replaced | [:membership, :new_member]
  bystanders     | []
}

fn after(upset: Upset) -> Register {
  var register = first_register()
  (new_year, year_end) = (in_2024(1, 1), in_2024(12, 31))
  match upset {
    :eva_removed => register.remove_member(eva)
    :eva_replaced | :di_replaced => {
      id = if upset == :eva_replaced { eva } else { di }
      register.remove_member(id)
      register.put_member(newcomer(id, "Zed Fox", new_year, 2))
    }
    :eva_on_leave => {
      leaves = [Leave { period: Period { first: new_year, last: year_end } }]
      register.put_member(Member { ..register.members[eva], leaves })
    }
    :eva_retired => {
      terms = [Period { first: new_year, last: new_year }]
      register.put_member(Member { ..register.members[eva], terms })
    }
    :bill_removed => register.remove_bill(canals)
    :bill_replaced => register.put_bill(Bill { id: canals, title: "Docks" })
    :party_removed => register.remove_party(green)
    :party_replaced => register.put_party(Party { id: green, name: "Pirates", color: :green })
    :bystanders => {
      register.put_member(Member { ..register.members[cy], name: "Cyrus Ash" })
      register.set_ballot(2, cy, :no)
      register.put_bill(Bill { id: canals, title: "Canals", summary: "Digs them." })
      register.put_party(Party { id: green, name: "Green", color: :teal })
    }
  }

  register
}

test "a save makes just the change that was entered, or says why it makes none" {
  set_time_limit(5m)
  (form, upset, is_heard) = (each(Form.all), each(Upset.all), each(true, false))
  tab = fill_in(form)
  theirs = after(upset)
  store(tab, json.encode(theirs), is_heard: is_heard)
  if tab.is_visible("Save") and tab.is_enabled("Save") { tab.click("Save") }

  if tab.count(css(".toast[data-kind=success]")) > 0 {
    expect differences(theirs, stored_register(tab)) == entered_in(form)
  } else {
    expect stored(tab) == json.encode(theirs)
    expect tab.count(css("dialog [role=alert], .toast")) > 0
      or tab.is_visible("There's no such member")

    // A merge is saved only to the very register that it previewed.
    expect upset.may_stop.has(form) or (form == :merge and not is_heard)
  }
}
