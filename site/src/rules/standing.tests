import ../testing/builders { days, member_of, vote_on }
import ./member { Leave }

test "a late start and a leave cost a member nothing, and an absence does" {
  members = [
    Member { ..member_of(0, 1), terms: [days(3, 31)] },
    Member { ..member_of(1, 1), leaves: [Leave { period: days(2, 4) }] },
    member_of(2, 1),
    member_of(3, 1),
  ]
  votes = [vote_on(1, "-YYN"), vote_on(2, "--YN"), vote_on(3, "Y--Y"), vote_on(4, "A-YY")]
  found = standings(members, votes, 2)
  expect found.map(it => (it.attendance.part, it.attendance.whole))
    == [(2, 2), (1, 1), (3, 4), (4, 4)]
  expect found.map(it => it.attendance_rank else 0) == [1, 0, 3, 1]
  expect found.map(it => (it.loyalty.part, it.loyalty.whole)) == [(1, 2), (1, 1), (2, 2), (2, 3)]
  expect found.map(it => it.loyalty_rank else 0) == [3, 0, 1, 2]
  expect found[0].simple_attendance() == Share { part: 2, whole: 4 }
}

test "with no votes, nobody is ranked" {
  found = standings([member_of(0, 1)], [], 1)
  expect found[0].attendance_rank is none and found[0].loyalty_rank is none
}
