// One vote as the chamber saw it: who sat where, and how each party divided.
import ./register { Register }
import ./tally { Tally, tally_of }
import ./vote { Mark, Vote }

pub data Voter { key id: Int, name: Text, mark: Mark }

// The members of one party on the day, or with no party, the independents.
pub data Bench { party: Int?, tally: Tally, voters: List<Voter> }

// `set_aside` has those with a ballot on record for a day on which they couldn't attend.
pub data Division { tally: Tally, benches: List<Bench>, set_aside: List<Voter> }

fn tally_among(voters: [Voter]) -> Tally { tally_of(voters.filter_map(it => it.mark.seat.ballot)) }

// The vote needn't be in the register yet.
pub fn division_of(vote: Vote, register: Register) -> Division {
  members = register.members_by_name()
  marks = vote.marks(members)
  everyone = List.filled_by(members.size, at => Voter {
    id: members[at].id,
    name: members[at].name,
    mark: marks[at],
  })

  seated = everyone.filter(it => it.mark.seat.duty != :out_of_office)
  benches = (register.parties.keys().map(id => some(id)) + [none]).map(party => {
    voters = seated.filter(it => it.mark.seat.party == party)
    Bench { party, tally: tally_among(voters), voters }
  })

  Division {
    tally: tally_among(seated),
    benches: benches.filter(bench => not bench.voters.is_empty()),
    set_aside: everyone.filter(it => vote.ballots.has(it.id) and not it.mark.was_expected()),
  }
}

// Everyone who was in office, a party at a time.
pub fn Division.voters(self) -> List<Voter> { @benches.flat_map(bench => bench.voters) }

pub fn Bench.rebels(self) -> List<Voter> { @voters.filter(it => it.mark.verdict == :rebel) }
