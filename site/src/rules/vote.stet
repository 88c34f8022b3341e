// One vote of the chamber, and what it says about each member.
import json { Json }
import time { Date }
import ./member { Duty, Member, could_attend, held_office }
import ./name { Name }
import ./tally { Choice, Tally, tally_of }

// `ballots` goes by the member's id. Someone who didn't vote has no entry.
pub data Vote {
  key id: Int,
  bill: Int,
  question: Name,
  day: Date,
  ballots: Map<Int, Choice> = Map(),
}

pub Vote is Json

// Where a member stood on the day of a vote. `ballot` is none unless it counts.
pub data Seat { party: Int?, duty: Duty, ballot: Choice? }

pub table Verdict | label: Str {
  out_of_office   | "Not in office"
  on_leave        | "On leave"
  absent          | "Absent"
  independent     | "Independent"
  no_position     | "No party position"
  loyal           | "With party"
  rebel           | "Rebelled"
}

// What one vote says about one member. `position` is that of their party on the day.
pub data Mark { seat: Seat, position: Choice?, verdict: Verdict }

// The specs below say what the figures mean, straight from the register's dates and ballots.

pub spec fn cast(member: Member, vote: Vote, choice: Choice) -> Bool {
  could_attend(member, vote.day) and vote.ballots.get(member.id) == choice
}

pub spec fn attended(member: Member, vote: Vote) -> Bool {
  could_attend(member, vote.day) and vote.ballots.has(member.id)
}

// With no party, these are the independents' ballots.
pub spec fn party_ballots(members: [Member], vote: Vote, party: Int?, choice: Choice) -> Int {
  members.count(member => member.parties.party_on(vote.day) == party and cast(member, vote, choice))
}

// Every count of a party's ballots is claimed to be this one, wherever it's made.
pub spec fn is_party_count(tally: Tally, members: [Member], vote: Vote, party: Int?) -> Bool {
  tally.ayes == party_ballots(members, vote, party, :aye)
    and tally.noes == party_ballots(members, vote, party, :no)
    and tally.abstentions == party_ballots(members, vote, party, :abstain)
}

// A result counts every ballot on record, whatever the register says of the member who cast it.
pub spec fn is_chamber_count(tally: Tally, vote: Vote) -> Bool {
  every choice: Choice {
    tally.count(choice) == vote.ballots.values().count(it => it == choice)
  }
}

pub spec fn has_majority(members: [Member], vote: Vote, party: Int, choice: Choice) -> Bool {
  2 * party_ballots(members, vote, party, choice)
    > party_ballots(members, vote, party, :aye)
      + party_ballots(members, vote, party, :no)
      + party_ballots(members, vote, party, :abstain)
}

spec fn is_position(members: [Member], vote: Vote, party: Int, position: Choice?) -> Bool {
  (position == Choice.aye) == has_majority(members, vote, party, :aye)
    and (position == Choice.no) == has_majority(members, vote, party, :no)
    and (position == Choice.abstain) == has_majority(members, vote, party, :abstain)
}

pub spec fn sided_with_party(members: [Member], member: Member, vote: Vote) -> Bool {
  party = member.parties.party_on(vote.day) else return false
  choice = vote.ballots.get(member.id) else return false
  could_attend(member, vote.day) and has_majority(members, vote, party, choice)
}

pub spec fn rebelled(members: [Member], member: Member, vote: Vote) -> Bool {
  party = member.parties.party_on(vote.day) else return false
  choice = vote.ballots.get(member.id) else return false
  could_attend(member, vote.day)
    and ((choice != :aye and has_majority(members, vote, party, :aye))
      or (choice != :no and has_majority(members, vote, party, :no))
      or (choice != :abstain and has_majority(members, vote, party, :abstain)))
}

// A vote counts once it has a ballot on record, even one that's set aside.
pub fn Vote.counts(self) -> Bool {
  claim result == any id: Int { @ballots.has(id) }

  @ballots.size > 0
}

pub fn Vote.is_missed_by(self, member: Member) -> Bool {
  claim result == (@counts() and could_attend(member, @day) and not attended(member, self))

  @counts() and not @ballots.has(member.id) and member.duty_on(@day) == :expected
}

// The vote's result, as parliament decided it.
pub fn Vote.tally(self) -> Tally {
  claim is_chamber_count(result, self)

  tally_of(@ballots.values())
}

// A ballot that's recorded for a day on which the member couldn't attend is set aside. It then
// counts in the result, and in nothing else.
pub fn Vote.seat_of(self, member: Member) -> Seat {
  duty = member.duty_on(@day)
  ballot = if duty == :expected { @ballots.get(member.id) } else { none }
  Seat { party: member.parties.party_on(@day), duty, ballot }
}

fn Vote.party_tally(self, members: [Member], party: Int) -> Tally {
  claim is_party_count(result, members, self, party)

  var tally = Tally {}
  for member in members {
    seat = @seat_of(member)
    if seat.party == party and seat.ballot is some(choice) { tally.add(choice) }
  }

  tally
}

fn verdict_on(seat: Seat, position: Choice?) -> Verdict {
  if seat.duty == :out_of_office { return :out_of_office }
  if seat.duty == :on_leave { return :on_leave }
  if seat.ballot is none { return :absent }
  if seat.party is none { return :independent }
  if position is none { return :no_position }
  if seat.ballot == position { :loyal } else { :rebel }
}

pub fn Mark.was_expected(self) -> Bool { @seat.duty == :expected }
pub fn Mark.did_vote(self) -> Bool { @seat.ballot is not none }

// Whether a mark says just what the specs do about this member and this vote.
pub spec fn Mark.is_true_of(self, members: [Member], member: Member, vote: Vote) -> Bool {
  @was_expected() == could_attend(member, vote.day)
    and (@seat.duty == :out_of_office) == not held_office(member, vote.day)
    and @seat.party == member.parties.party_on(vote.day)
    and (if @seat.party is some(party) {
      is_position(members, vote, party, @position)
    } else {
      @position is none
    })
    and @seat.ballot == (if attended(member, vote) { vote.ballots.get(member.id) } else { none })
    and (@verdict == :out_of_office) == (@seat.duty == :out_of_office)
    and (@verdict == :on_leave) == (@seat.duty == :on_leave)
    and (@verdict == :independent) == (attended(member, vote) and @seat.party is none)
    and (@verdict == :absent) == (could_attend(member, vote.day) and not attended(member, vote))
    and (@verdict == :loyal) == sided_with_party(members, member, vote)
    and (@verdict == :rebel) == rebelled(members, member, vote)
}

// Whether a party member's verdict is the one that a reader would work out from the party's count.
pub spec fn Mark.follows_from(self, tally: Tally) -> Bool {
  is_judged = @did_vote() and tally.position() is not none
  @position == tally.position()
    and (@verdict == :loyal) == (is_judged and @seat.ballot == tally.position())
    and (@verdict == :rebel) == (is_judged and @seat.ballot != tally.position())
}

// Nothing that's said of a vote depends on the order that the members are listed in.
pub proof fn order_is_ignored(a: [Member], b: [Member], vote: Vote) {
  require is_permutation(a, b)
  claim every party: Int? {
    every choice: Choice {
      party_ballots(a, vote, party, choice) == party_ballots(b, vote, party, choice)
    }
  }

  claim every mark: Mark {
    every member in a {
      mark.is_true_of(a, member, vote) == mark.is_true_of(b, member, vote)
    }
  }
}

// Whether two records of a member say the same about a day.
pub spec fn agree_on(a: Member, b: Member, day: Date) -> Bool {
  a.id == b.id
    and a.parties.party_on(day) == b.parties.party_on(day)
    and held_office(a, day) == held_office(b, day)
    and could_attend(a, day) == could_attend(b, day)
}

// A verdict depends only on how things stood on the day of its vote.
pub proof fn only_the_day_matters(
  a: [Member],
  b: [Member],
  vote: Vote,
  at: Size,
  was: Mark,
  now: Mark,
) {
  require a.size == b.size and at < a.size
  require every i, member in a { agree_on(member, b[i], vote.day) }
  require was.is_true_of(a, a[at], vote) and now.is_true_of(b, b[at], vote)
  claim was == now

  prove every party: Int? {
    every choice: Choice {
      party_ballots(a, vote, party, choice) == party_ballots(b, vote, party, choice)
    }
  }
}

// Returns the position of each party that has members on the day.
fn Vote.positions(self, members: [Member]) -> Map<Int, Choice?> {
  claim every member in members {
    if member.parties.party_on(@day) is some(party) { result.has(party) }
  }

  claim every party, position in result { is_position(members, self, party, position) }

  var positions = Map<Int, Choice?>()
  for member in members {
    party = member.parties.party_on(@day) else continue
    if not positions.has(party) { positions[party] = @party_tally(members, party).position() }
  }

  positions
}

// Returns a mark for each member, in their order.
pub fn Vote.marks(self, members: [Member]) -> List<Mark> {
  claim result.size == members.size
  claim every at, member in members { result[at].is_true_of(members, member, self) }

  // Nobody is called a rebel unless they voted, and more of their party chose one other way than
  // theirs.
  claim every mark in result {
    if mark.verdict == :rebel {
      mark.seat.party is some(party)
        and mark.seat.ballot is some(own)
        and mark.position is some(line)
        and party_ballots(members, self, party, line) > party_ballots(members, self, party, own)
    }
  }

  positions = @positions(members)
  members.map(member => {
    seat = @seat_of(member)
    position = if seat.party is some(party) { positions.get(party) else none } else { none }
    Mark { seat, position, verdict: verdict_on(seat, position) }
  })
}
