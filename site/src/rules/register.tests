import ../testing/builders { member_of, register_of, vote_on }

fn small() -> Register {
  register_of([member_of(0, 1), member_of(1, none)], [vote_on(5, "YN")])
}

test "a record can't refer to one that's missing" {
  var register = small()
  expect register.put_member(member_of(2, 9)) fails Refusal.unknown_party
  expect register.put_vote(vote_on(6, "YNY")) fails Refusal.unknown_member
  expect register.put_vote(Vote { ..vote_on(6, ""), bill: 9 }) fails Refusal.unknown_bill
  expect register == small()
}

test "a party or a bill can be removed only once nothing refers to it" {
  var register = small()
  expect register.remove_party(1) fails Refusal.party_in_use
  expect register.remove_bill(50) fails Refusal.bill_in_use
  register.remove_party(2)
  register.remove_vote(105)
  register.remove_bill(50)
  expect register.parties.keys() == [1] and register.bills.size == 0 and register.votes.size == 0
}

test "a member's ballots are removed with them" {
  var register = small()
  register.remove_member(0)
  expect register.members.keys() == [1]
  expect register.votes.values() == [vote_on(5, "-N")]
}

test "a register reads back from JSON, unless it has been made inconsistent" {
  text = json.encode(small())
  expect json.try_decode<Register>(text) == small()
  for (good, bad) in [
    (`"bill":50`, `"bill":51`),
    (`"party":1`, `"party":7`),
    (`[1,"no"]`, `[8,"no"]`),
    (`"2025-01-31"`, `"2024-01-31"`),
    (`"minimum":1`, `"minimum":0`),
    (`"Red"`, `" "`),
    (`[1,"no"]`, `[1,"no"],[1,"aye"]`),
    (`"party":1}`, `"party":1},{"since":"2025-01-01","party":2}`),
    (`[105,{"id":105`, `[105,{"id":106`),
  ] {
    expect json.try_decode<Register>(text.replace(good, bad)) is none
  }
}

test "a new record gets an id, even in an empty register or after the largest one" {
  expect unused_id(Map<Int, Bool>()) == 1
  expect unused_id(Map.of([1, 7], id => (id, true))) == 8
  expect unused_id(Map.of([1, Int.max_value(), 2], id => (id, true))) == 3
}

test "namesakes go by their ids" {
  members = [7, 2, 5].map(id => Member { ..member_of(id, 1), name: "Ann" })
  expect register_of(members, []).members_by_name().map(it => it.id) == [2, 5, 7]
}
