import ../testing/builders { days, jan, member_of, register_of, vote_on }
import ./change { Change, Refused }
import ./member { Leave }
import ./model { Person, parliament_of }
import ./seen/saving { changed_as_seen }
import ./seen/seen { Seen }
import ./seen/topic { records_of }
import ./tally { Choice }

fn three(votes: [Vote]) -> Register {
  register_of([member_of(0, 1), member_of(1, 1), member_of(2, 2)], votes)
}

test "the member who stays keeps their name, and takes over the duplicate's dates and ballots" {
  kept = Member { ..member_of(0, 1), constituency: "North", terms: [days(1, 9)] }
  leaves = [Leave { period: days(20, 21), reason: "Ill" }]
  duplicate = Member { ..member_of(1, 1), constituency: "South", terms: [days(10, 31)], leaves }
  register =
    register_of([kept, duplicate, member_of(2, 2)], [vote_on(5, "Y-N"), vote_on(20, "-AY")])
  expect merger_of(register, 0, 1).after == register_of(
    [Member { ..kept, terms: [days(1, 31)], leaves }, member_of(2, 2)],
    [vote_on(5, "Y-N"), vote_on(20, "A-Y")],
  )
}

test "the same ballot from both is kept once" {
  merger = merger_of(three([vote_on(9, "NN-"), vote_on(5, "YYN"), vote_on(7, "-YN")]), 0, 1)
  expect merger.after.votes.values() == [vote_on(9, "N--"), vote_on(5, "Y-N"), vote_on(7, "Y-N")]
  expect merger.doubled_votes() == [105, 109]
}

test "every clash is found at once, with the votes in order of date" {
  register = three([vote_on(9, "YAN"), vote_on(7, "YYY"), vote_on(5, "YN-")])
  expect merger_of(register, 0, 1) fails Clashes {
    party_day: none,
    votes: [105, 109],
    overruns: [],
  }

  expect merger_of(register, 0, 2) fails Clashes {
    party_day: some(jan(1)),
    votes: [109],
    overruns: [],
  }

  expect merger_of(three([]), 0, 2) fails Clashes {
    party_day: some(jan(1)),
    votes: [],
    overruns: [],
  }
}

test "a ballot that's set aside can clash too, since it counts in the result" {
  away = Member { ..member_of(1, 1), terms: [days(20, 31)] }
  register = register_of([member_of(0, 1), away], [vote_on(5, "YN")])
  expect merger_of(register, 0, 1) fails Clashes { party_day: none, votes: [105], overruns: [] }
}

test "a merge is saved only to the register that it was previewed on, and over the name that was seen" {
  register = three([vote_on(5, "Y-N")])
  merger = merger_of(register, 0, 1)
  change = Change.merge(merger)
  records = records_of(change, register)
  seen = Seen().following(records, register)
  expect changed_as_seen(register, change, seen) == merger.after
  expect changed_as_seen(three([vote_on(5, "Y-Y")]), change, seen) fails Refused { .. }

  var renamed = copy register
  renamed.put_member(Member { ..register.members[1], name: "Another" })
  expect changed_as_seen(register, change, Seen().following(records, renamed)) fails Refused { .. }
}

// Someone who's entered twice has each ballot under one of their records, or under both.
type Under = first | second | both

test "merging the two halves of a member gives the register that they were split from" (
  people: [Person; 4],
  under: [Under; 6],
  stays_first: Bool,
) {
  // A membership that repeats the one before would be joined to it.
  var drawn = people
  if drawn[0].second_party == drawn[0].first_party { drawn[0].second_party = none }
  whole = parliament_of(drawn, 1)

  var split = copy whole
  (early, late) = if stays_first { (0, 9) } else { (9, 0) }
  split.put_member(Member { ..whole.members[0], id: early, terms: [days(drawn[0].seated, 7)] })
  split.put_member(Member { ..whole.members[0], id: late, terms: [days(8, 31)], leaves: [] })
  for vote, it in under {
    ballot: Choice? = drawn[0].ballots[vote]
    split.set_ballot(vote, 0, if it == :second { none } else { ballot })
    split.set_ballot(vote, 9, if it == :first { none } else { ballot })
  }

  expect merger_of(split, 0, 9).after == whole
}
