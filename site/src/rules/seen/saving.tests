import ../member { Leave, Member }
import ../register { Bill }
import ../revision { Revision }
import ../../testing/builders { days, member_of, register_of, vote_on }

const ann = Member { ..member_of(0, 1), name: "Ann" }

fn saves(change: Change, shown: Register, newest: Register) -> Bool {
  seen = Seen().following(records_of(change, shown), shown)
  _ = changed_as_seen(newest, change, seen) catch _ { return false }
  true
}

test "a member whose dates differ is known by their name, unless another has or had it too" {
  (later, namesake) = (Member { ..ann, terms: [days(9, 31)] }, Member { ..ann, id: 1 })
  (was, now, is_known) = each(
    ([ann].list(), [later].list(), true),
    ([ann, namesake].list(), [ann, namesake].list(), true),
    ([ann, namesake].list(), [later].list(), false),
    ([ann].list(), [later, namesake].list(), false),
  )
  expect saves(:remove_member(0), register_of(was, []), register_of(now, [])) == is_known
}

test "a namesake who held the seat at another time is someone else" {
  (was, now) = (Member { ..ann, terms: [days(1, 9)] }, Member { ..ann, terms: [days(10, 31)] })
  expect not saves(:remove_member(0), register_of([was], []), register_of([now], []))
}

test "a vote isn't taken for one with the same number, question and day under another bill" {
  vote = vote_on(5, "Y")
  shown = register_of([ann], [vote])
  var newest = copy shown
  newest.put_bill(Bill { id: vote.bill, title: "Docks Bill" })
  expect saves(:remove_vote(vote.id), shown, shown)
  expect not saves(:remove_vote(vote.id), shown, newest)
}

test "a form that doesn't say whom it saw can't save" {
  register = register_of([ann], [])
  leave = Revision { before: none, after: :leave(Leave { period: days(5, 9) }) }
  change = each(Change.remove_member(0), Change.revise(0, leave))
  expect saves(change, register, register)
  expect changed_as_seen(register, change, Seen()) fails Refused { .. }
}
