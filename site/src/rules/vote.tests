import ../testing/builders { days, jan, member_of, vote_on }
import ./member { Leave }
import ./party_history { Membership }

fn verdicts(members: [Member], vote: Vote) -> List<Verdict> {
  vote.marks(members).map(mark => mark.verdict)
}

fn party_of_four() -> List<Member> { List.filled_by(4, id => member_of(id, 1)) }

test "whoever differs from most of their party rebels, but staying away isn't a rebellion" {
  expect verdicts(party_of_four(), vote_on(5, "YYN-")) == [:loyal, :loyal, :rebel, :absent]
  expect verdicts(party_of_four(), vote_on(5, "NNNA")) == [:loyal, :loyal, :loyal, :rebel]
}

test "nobody rebels in a party that split evenly" {
  expect verdicts(party_of_four(), vote_on(5, "YYNN")).all(verdict => verdict == :no_position)
}

test "independents aren't a party" {
  members = List.filled_by(3, id => member_of(id, none))
  expect verdicts(members, vote_on(5, "YYN")).all(verdict => verdict == :independent)
}

test "a defector is counted in, and against, the party of the day" {
  var members = party_of_four() + [member_of(4, 2), member_of(5, 2)]
  members[3].parties.add(Membership { since: jan(10), party: 2 })
  expect verdicts(members, vote_on(9, "YYYNNN"))[3] == :rebel
  expect verdicts(members, vote_on(10, "YYYNNN"))[3] == :loyal
  expect vote_on(10, "YYYNNN").party_tally(members, 2) == Tally { ayes: 0, noes: 3, abstentions: 0 }
}

test "a ballot from someone who couldn't attend doesn't break a party's tie" {
  var members = party_of_four()
  members[0].leaves.push(Leave { period: days(5, 5) })
  members[1].terms = [days(6, 31)]
  expect verdicts(members, vote_on(5, "YYYN"))
    == [:on_leave, :out_of_office, :no_position, :no_position]
}
