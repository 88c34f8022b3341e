// One vote as the chamber saw it: who sat where, and how each party divided.
import ./analysis { Analysis }
import ./register { Register }
import ./tally { Tally }
import ./vote { Mark, Vote }

pub data Voter { key id: Int, name: Text, mark: Mark }

// The members of one party on the day, or with no party, the independents.
pub data Bench { party: Int?, tally: Tally, voters: List<Voter> }

// `set_aside` has those with a ballot on record for a day on which they couldn't attend.
pub data Division { vote: Vote, tally: Tally, benches: List<Bench>, set_aside: List<Voter> }

// Describes the vote at this place in the analysis.
pub fn division_at(at: Size, register: Register, analysis: Analysis) -> Division {
  vote = analysis.votes[at]
  everyone = analysis.standings.map(it => Voter {
    id: it.member.id,
    name: it.member.name,
    mark: it.marks[at],
  })

  seated = everyone.filter(it => it.mark.seat.duty != :out_of_office)
  benches = (register.parties.keys().map(id => some(id)) + [none]).map(party => Bench {
    party,
    tally: analysis.party_tally(at, party),
    voters: seated.filter(it => it.mark.seat.party == party),
  })

  Division {
    vote,
    tally: analysis.tally(at),
    benches: benches.filter(bench => not bench.voters.is_empty()),
    set_aside: everyone.filter(it => vote.ballots.has(it.id) and not it.mark.was_expected()),
  }
}

// Everyone who was in office, a party at a time.
pub fn Division.voters(self) -> List<Voter> { @benches.flat_map(bench => bench.voters) }

pub fn Bench.rebels(self) -> List<Voter> { @voters.filter(it => it.mark.verdict == :rebel) }
