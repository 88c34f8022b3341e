// All the figures that follow from a register.
import ./companions { Companion, closest_count, companions }
import ./register { Minimum, Register }
import ./standing { Standing, standings }
import ./tally { Tally }
import ./vote { Mark, Seat, Vote }

// The votes are in order of date, and the members in order of name.
pub type Analysis {
  pub readonly votes: List<Vote>,
  pub readonly standings: List<Standing>,
  pub readonly minimum: Minimum,
}

pub fn analyze(register: Register) -> Analysis {
  claim is_permutation(result.votes, register.votes.values())
  claim result.standings.size == register.members.size

  // The figures are counted over every member and every vote, with the register's own minimum.
  claim identical(
    result.standings,
    standings(register.members_by_name(), result.votes, register.minimum),
  )
  claim result.minimum == register.minimum

  members = register.members_by_name()
  votes = register.votes.values().sorted_by(vote => (vote.day, vote.id))
  found = standings(members, votes, register.minimum)
  Analysis { votes, standings: found, minimum: register.minimum }
}

pub fn Analysis.standing(self, member: Int) -> read Standing? {
  @standings.first_where(it => it.member.id == member)
}

pub fn Analysis.closest_to(self, own: Standing) -> List<Companion> {
  companions(own, @standings, @minimum).first_items(closest_count).list()
}

// Returns each of a member's marks with its vote.
pub fn Analysis.history(self, own: Standing) -> List<(Vote, Mark)> {
  List.filled_by(@votes.size, at => (@votes[at], own.marks[at]))
}

// Returns the votes that have a ballot from this member, though they couldn't attend.
pub fn Analysis.set_aside(self, own: Standing) -> List<Vote> {
  @votes.filter(
    vote => vote.ballots.has(own.member.id) and own.member.duty_on(vote.day) != :expected
  )
}

// Counts the ballots in the vote at this place in `votes`, from the seats that are `is_included`.
fn Analysis.tally_where(self, at: Size, is_included: fn(Seat) -> Bool) -> Tally {
  var tally = Tally {}
  for standing in @standings {
    seat = standing.marks[at].seat
    if is_included(seat) and seat.ballot is some(choice) { tally.add(choice) }
  }

  tally
}

pub fn Analysis.tally(self, at: Size) -> Tally { @tally_where(at, _ => true) }

pub fn Analysis.party_tally(self, at: Size, party: Int) -> Tally {
  @tally_where(at, seat => seat.party == party)
}
