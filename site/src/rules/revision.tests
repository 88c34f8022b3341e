import ../testing/builders { days, jan, member_of }

fn leave(first: Int, last: Int) -> Entry { :leave(Leave { period: days(first, last) }) }

fn joins(party: Int, day: Int) -> Entry { :membership(Membership { since: jan(day), party }) }

test "leaves are kept in order, and may touch but not overlap" {
  one = revised(member_of(0, 1), Revision { before: none, after: leave(10, 12) })
  two = revised(one, Revision { before: none, after: leave(5, 9) })
  expect two.leaves.map(it => it.period) == [days(5, 9), days(10, 12)]
  expect revised(two, Revision {
    before: leave(5, 9),
    after: leave(5, 10),
  }) fails DateError.leaves_overlap

  expect revised(two, Revision { before: leave(5, 9), after: none }) == one
}

test "a term can be corrected over its own old days, but can't be recorded twice" {
  member = member_of(0, 1)
  shorter = Entry.term(days(5, 31))
  expect revised(member, Revision { before: Entry.term(days(1, 31)), after: shorter }).terms
    == [days(5, 31)]
  expect revised(member, Revision { before: none, after: shorter }) fails DateError.terms_overlap
}

test "a defection can be added and moved, but not past the membership before it" {
  member = revised(member_of(0, 1), Revision { before: none, after: joins(2, 10) })
  moved = revised(member, Revision { before: joins(2, 10), after: joins(2, 15) })
  expect moved.parties.party_on(jan(14)) == 1 and moved.parties.party_on(jan(15)) == 2
  expect revised(member, Revision {
    before: joins(1, 1),
    after: joins(1, 11),
  }) fails DateError.out_of_order

  expect revised(member, Revision { before: none, after: joins(1, 10) }) fails DateError.same_day
}

test "an entry that's no longer there isn't corrected" {
  stale = Revision { before: joins(2, 10), after: joins(2, 15) }
  expect revised(member_of(0, 1), stale) fails DateError.overtaken
}

test "a membership can be removed, which lets the one before it run on" {
  member = revised(member_of(0, 1), Revision { before: none, after: joins(2, 10) })
  expect revised(member, Revision { before: joins(2, 10), after: none }) == member_of(0, 1)
}
