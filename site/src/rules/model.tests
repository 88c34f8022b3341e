// Compares every figure with a slow, plain model, on small parliaments that are generated.
import ../testing/builders { days, jan, member_of, register_of, vote_on }
import ./analysis { Analysis, analyze }
import ./impact { effects }
import ./member { Leave, Member }
import ./party_history { Membership }
import ./register { Register }
import ./tally { Choice }
import ./vote { Vote }

pub type Day = Int where 2 <= it <= 7
pub type PartyId = Int where 1 <= it <= 2
pub type Threshold = Int where 1 <= it <= 3

// There's a vote on each day from the 2nd to the 7th.
pub data Person {
  seated: Day,
  away: Day?,
  first_party: PartyId,
  moves: Day,
  second_party: PartyId?,
  ballots: [Choice?; 6],
}

pub fn Person.party(self, day: Int) -> Int? {
  if day < @moves { @first_party } else { @second_party }
}

pub fn Person.could_vote(self, day: Int) -> Bool { day >= @seated and @away != day }

pub fn Person.ballot(self, day: Int) -> Choice? {
  if @could_vote(day) { @ballots[day - 2] } else { none }
}

// Every ballot that's on record for a day, even from someone who couldn't vote.
pub fn recorded(people: [Person], day: Int) -> List<Choice> {
  people.filter_map(it => it.ballots[day - 2])
}

// The days whose votes count, which are those that have a ballot.
pub fn counted_days(people: [Person]) -> List<Int> {
  [2, 3, 4, 5, 6, 7].filter(day => not recorded(people, day).is_empty())
}

// The ballots that count for a party on a day.
pub fn cast_in(people: [Person], party: Int?, day: Int) -> List<Choice> {
  people.filter(it => it.party(day) == party).filter_map(it => it.ballot(day))
}

// The party line, which the independents don't have.
pub fn line_of(people: [Person], party: Int?, day: Int) -> Choice? {
  if party is none { return none }
  cast = cast_in(people, party, day)
  cast.first_where(it => 2 * cast.count(other => other == it) > cast.size)
}

// Returns the votes that the person could attend, attended, followed the party in and rebelled in.
fn counts(person: Person, people: [Person]) -> (Int, Int, Int, Int) {
  var possible = 0, attended = 0, loyal = 0, rebel = 0
  for day in counted_days(people) {
    if person.could_vote(day) { possible += 1 }
    own = person.ballot(day) else continue
    attended += 1
    line = line_of(people, person.party(day), day) else continue
    if own == line { loyal += 1 } else { rebel += 1 }
  }

  (possible, attended, loyal, rebel)
}

pub fn parliament_of(people: [Person], minimum: Threshold) -> Register {
  members = List.filled_by(people.size, id => {
    person = people[id]
    var member = Member { ..member_of(id, person.first_party), terms: [days(person.seated, 31)] }
    if person.away is some(day) { member.leaves.push(Leave { period: days(day, day) }) }
    member.parties.add(Membership { since: jan(person.moves), party: person.second_party })
    member
  })

  votes = List.filled_by(6, at => {
    var vote = Vote { id: at, bill: 50, question: "Vote", day: jan(at + 2) }
    for id, person in people {
      if person.ballots[at] is some(choice) { vote.ballots[id] = choice }
    }

    vote
  })

  register_of(members, votes, minimum)
}

fn analysis_of(people: [Person], minimum: Threshold) -> Analysis {
  analyze(parliament_of(people, minimum))
}

test "attendance and loyalty match the model" (people: [Person; 7], minimum: Threshold) {
  for id, it in analysis_of(people, minimum).standings {
    expect (
      Int(it.attendance.whole),
      Int(it.attendance.part),
      Int(it.loyalty.part),
      Int(it.rebellions()),
    ) == counts(people[id], people)
  }
}

test "a vote with no ballots changes nothing in an analysis" (people: [Person; 7], day: Day) {
  var register = parliament_of(people, 1)
  before = analyze(register)
  register.put_vote(vote_on(day, ""))
  expect analyze(register) == before
}

test "companions match the model" (people: [Person; 7], minimum: Threshold) {
  var expected = List<(Int, Int, Int)>()
  for id in 1..people.size {
    shared = [2, 3, 4, 5, 6, 7].filter(
      day => people[0].ballot(day) is not none and people[id].ballot(day) is not none
    )
    alike = shared.count(day => people[0].ballot(day) == people[id].ballot(day))
    if shared.size >= minimum { expected.push((id, alike, shared.size)) }
  }

  // Any number of shared votes divides 60 exactly.
  expected.sort_by(((_, alike, shared)) => (-60 * alike / shared, -shared))
  analysis = analysis_of(people, minimum)
  found = analysis.closest_to(analysis.standings[0])
  expect found.map(it => (it.id, Int(it.agreement.part), Int(it.agreement.whole)))
    == expected.first_items(5).list()
}

test "a correction lists just those whose counts change" (people: [Person; 7], moves: Day) {
  var corrected = people
  corrected[0].moves = moves
  found = effects(analysis_of(people, 1), analysis_of(corrected, 1))
  expect found.filter(it => it.changes_counts()).map(it => it.member)
    == [0, 1, 2, 3, 4, 5, 6].filter(
      id => counts(people[id], people) != counts(corrected[id], corrected)
    )
  expect found.all(it => it.before.attendance == it.after.attendance and not it.changes_companions)
}

test "a leave lists just those whose companions change" (
  people: [Person; 12],
  away: Day?,
  minimum: Threshold,
) {
  var corrected = people
  corrected[3].away = away
  (before, after) = (analysis_of(people, minimum), analysis_of(corrected, minimum))
  expected = List
    .filled_by(people.size, at => at)
    .filter(at => before.closest_to(before.standings[at]) != after.closest_to(after.standings[at]))
    .map(at => before.standings[at].member.id)
  expect effects(before, after).filter(it => it.changes_companions).map(it => it.member) == expected
}
