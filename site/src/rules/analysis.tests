import ../testing/builders { member_of, register_of, vote_on }

// Returns the id, the votes cast alike and the votes shared of each of member 0's companions.
fn closest(ballots: [Str], minimum: Minimum) -> List<(Int, Size, Size)> {
  members = List.filled_by(ballots[0].size, id => member_of(id, none))
  votes = List.filled_by(ballots.size, at => vote_on(at + 1, ballots[at]))
  analysis = analyze(register_of(members, votes, minimum))
  own = analysis.standing(0) else panic("there's a member 0")
  analysis.closest_to(own).map(it => (it.id, it.agreement.part, it.agreement.whole))
}

test "companions are ordered by agreement, and then by how many votes show it" {
  expect closest(["YNYY", "NNNN", "AY-A", "----"], 2) == [(3, 3, 3), (2, 2, 2), (1, 1, 3)]
}

test "someone who shares too few votes isn't a companion, however well they agree" {
  expect closest(["YYN", "Y-Y"], 2) == [(2, 1, 2)]
}

test "only the five closest are listed" {
  expect closest(["YNYYYYY"], 1).map(it => it.0) == [2, 3, 4, 5, 6]
}

test "votes are put in order of date" {
  register = register_of([member_of(0, 1)], [vote_on(9, "Y"), vote_on(2, "N")])
  expect analyze(register).votes.map(vote => vote.day.day) == [2, 9]
}

test "companions who are equally close are listed in order of name" {
  names: List<Text> = ["Own", "Zed", "Abe", "Max"]
  members = List.filled_by(names.size, id => Member { ..member_of(id, none), name: names[id] })
  analysis = analyze(register_of(members, [vote_on(5, "YYYY")]))
  own = analysis.standing(0) else panic("there's a member 0")
  expect analysis.closest_to(own).map(it => it.id) == [2, 3, 1]
}
