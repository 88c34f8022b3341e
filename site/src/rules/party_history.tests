import ../testing/builders { jan }

// The member joins party 1 on the 5th, defects to party 2 on the 10th, and leaves it on the 20th.
fn defector() -> PartyHistory {
  var history = PartyHistory()
  history.add(Membership { since: jan(20), party: none })
  history.add(Membership { since: jan(5), party: 1 })
  history.add(Membership { since: jan(10), party: 2 })
  history
}

test "a membership runs from its own day until the next one's" {
  history = defector()
  expect [4, 5, 9, 10, 19, 20].map(day => history.party_on(jan(day)) else 0) == [0, 1, 1, 2, 2, 0]
}

test "two memberships can't begin on one day" {
  var history = defector()
  expect history.add(Membership { since: jan(10), party: 3 }) fails OrderError.same_day
}

test "a date can move anywhere between its neighbors, and no further" {
  var history = defector()
  expect history.correct(1, Membership { since: jan(5), party: 2 }) fails OrderError.out_of_order
  expect history.correct(1, Membership { since: jan(20), party: 2 }) fails OrderError.out_of_order
  history.correct(1, Membership { since: jan(6), party: 2 })
  history.correct(1, Membership { since: jan(19), party: 2 })
  expect history.party_on(jan(18)) == 1 and history.party_on(jan(19)) == 2
}

test "removing a membership lets the one before it run on" {
  var history = defector()
  history.remove(1)
  expect history.party_on(jan(15)) == 1
}
