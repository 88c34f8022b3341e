import json
import ../testing/builders { in_2024 }
import ../testing/four_reds { four_reds }
import ../testing/imports { preview_of, problems_of }
import ../words { vote_title }
import ./vote_change { vote_changes }
import ./word { word_in }

fn call_of(rows: [Text]) -> Text { "Date,Bill,Question,Member,Party,Ballot\n{rows.join("\n")}" }

test "new bills and votes are added in the file's order, as first spelled" {
  text = call_of([
    "2024-06-02,Zoos  Bill,Second,Ann,,aye",
    "2024-06-01,Arts,First,Ann,,absent",
    "2024-06-02,ZOOS BILL,SECOND,Ben,,no",
    "2024-03-02,roads bill,Q1,Ben,,no",
  ])
  outcome = preview_of(four_reds(), text).outcome
  after = outcome.after
  expect after.bills.map((id, it) => "{id} {it.title}")
    == ["50 Roads Bill", "51 Zoos Bill", "52 Arts"]
  expect after.votes.map((id, it) => "{id} {vote_title(after, it)}")[2..]
    == ["3 Zoos Bill: Second", "4 Arts: First", "5 Roads Bill: Q1"]

  // Nobody is absent from a vote with no ballots, and Dee isn't in office on Mar 2.
  expect vote_changes(outcome).map(it => it.absent) == [2, 0, 2]
  expect json.encode(preview_of(after, text).outcome.after) == json.encode(after)
}

test "another party is pointed out once for each member, with the earliest date" {
  text = call_of([
    "2024-06-03,B,Q,Ann,Blue,aye",
    "2024-06-02,B,Q,Ann,Gold,absent",
    "2024-06-01,B,Q,Ann,RED,aye",
    "2024-06-01,B,Q,Ben,,aye",
    "2024-06-01,B,Q,Cy,Independent,aye",
  ])
  expect preview_of(four_reds(), text).notes == [
    Note { member: 0, finding: :other_party(in_2024(6, 2), word_in("Gold")) },
    Note { member: 2, finding: :other_party(in_2024(6, 1), none) },
  ]
}

test "a vote or a bill that fits two records is refused" {
  var register = four_reds()
  register.put_vote(Vote { id: 3, bill: 50, question: "q1", day: in_2024(3, 1) })
  text = call_of(["2024-03-01,Roads Bill,Q1,Ann,,no", "2024-04-01,Roads Bill,Q2,Ann,,no"])
  expect problems_of(register, text)
    == ["2: “Roads Bill: Q1” on 2024-03-01 fits 2 votes in the register."]
  register.remove_vote(3)
  register.put_bill(Bill { id: 51, title: "ROADS BILL" })
  expect problems_of(register, text) == ["2 3: Roads Bill fits 2 bills in the register."]
}

test "rows may repeat a ballot, but not give another, even an absence" {
  text = call_of(["2024-06-01,B,Q,Ann,,aye", "2024-06-01,b,q,ann,,For", "2024-06-01,B,Q,Ben,,no"])
  expect problems_of(four_reds(), text).is_empty()
  expect problems_of(four_reds(), "{text}\n2024-06-01,B,q,ANN,,absent")
    == ["2 3 5: Ann has different ballots in “B: Q” on 2024-06-01."]
}

test "a member with no constituency doesn't get the ballots of two people" {
  text = "Date,Bill,Question,Member,Constituency,Ballot\n2024-06-01,B,Q,Ann,Hill,aye\n2024-06-02,B,Q,Ann,Vale,no"
  expect problems_of(four_reds(), text)
    == ["2 3: Ann has different constituencies here, and the register doesn't say which is right."]
}

test "the rows are still checked when a column is missing" {
  expect problems_of(four_reds(), "Date,Bill,Member,Ballot\n2024-06-01,B,Zed,aye") == [
    "1: The column Question is missing, and a roll call needs it.",
    "2: Zed isn't in the register.",
  ]
}
