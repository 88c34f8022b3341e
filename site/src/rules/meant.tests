import ../testing/builders { days, member_of, register_of, vote_on }

const ann = Member { ..member_of(0, 1), name: "Ann" }

fn removes(change: Change, shown: Register, newest: Register, seen: Heading) -> Bool {
  meant = Meant().following(subjects_of(change, shown), shown)
  _ = changed_as_meant(newest, change, seen, meant) catch _ { return false }
  true
}

test "a member whose dates differ is known by their name, unless another has or had it too" {
  (later, namesake) = (Member { ..ann, terms: [days(9, 31)] }, Member { ..ann, id: 1 })
  (was, now, is_known) = each(
    ([ann].list(), [later].list(), true),
    ([ann, namesake].list(), [ann, namesake].list(), true),
    ([ann, namesake].list(), [later].list(), false),
    ([ann].list(), [later, namesake].list(), false),
  )
  expect removes(:remove_member(0), register_of(was, []), register_of(now, []), :member("Ann", ""))
    == is_known
}

test "a namesake who held the seat at another time is someone else" {
  (was, now) = (Member { ..ann, terms: [days(1, 9)] }, Member { ..ann, terms: [days(10, 31)] })
  expect not removes(
    :remove_member(0),
    register_of([was], []),
    register_of([now], []),
    :member("Ann", ""),
  )
}

test "a vote isn't taken for one with the same number, question and day under another bill" {
  vote = vote_on(5, "Y")
  shown = register_of([ann], [vote])
  var newest = copy shown
  newest.put_bill(Bill { id: vote.bill, title: "Docks Bill" })
  seen = Heading.vote(vote.bill, vote.question, vote.day)
  expect removes(:remove_vote(vote.id), shown, shown, seen)
  expect not removes(:remove_vote(vote.id), shown, newest, seen)
}

test "a form that doesn't say whom it means can't save" {
  register = register_of([ann], [])
  expect changed_as_meant(register, :remove_member(0), :member("Ann", ""), Meant()) fails Refused {
    ..,
  }
}
