import ../testing/builders { days, jan, member_of, register_of, vote_on }
import ./analysis { analyze }
import ./member { Leave, Member }
import ./party_history { Membership }

// Members 0 to 2 are in party 1, 4 and 5 are in party 2, and 3 moves from one to the other.
fn members(defects_on: Int) -> List<Member> {
  var all = List.filled_by(6, id => member_of(id, if id < 4 { 1 } else { 2 }))
  all[3].parties.add(Membership { since: jan(defects_on), party: 2 })
  all
}

fn analysis_of(members: [Member]) -> Analysis {
  analyze(register_of(members, [vote_on(5, "YYYYNN"), vote_on(10, "YYNNNN")]))
}

test "moving a defection changes the figures of the colleagues who were left behind" {
  (before, after) = (analysis_of(members(11)), analysis_of(members(10)))
  found = effects(before, after)
  expect found.map(it => (it.member, it.after.loyalty.part, it.after.loyalty.whole))
    == [(0, 2, 2), (1, 2, 2), (2, 1, 2), (3, 2, 2)]
  expect found[2].remarks.map(it => (it.vote.day.day, it.before.verdict, it.after.verdict))
    == [(10, :no_position, :rebel)]
  expect found.all(it => it.before.attendance == it.after.attendance and not it.changes_companions)
  expect shifts(before, after, [1, 2])
      .map(it => (it.vote.day.day, it.party, it.after.ayes, it.after.noes))
    == [(10, 1, 2, 1)]
}

test "a move that passes no vote changes nothing" {
  expect effects(analysis_of(members(6)), analysis_of(members(10))).is_empty()
}

test "a leave that sets a ballot aside changes other members' companions" {
  var away = members(20)
  away[5].leaves.push(Leave { period: days(5, 5) })
  found = effects(analysis_of(members(20)), analysis_of(away))
  expect found.filter(Effect.changes_counts).map(it => it.member) == [5]
  expect found.count(it => it.changes_companions) == 6
}
