// How often a party held together.
import ./analysis { Analysis }
import ./share { Share }
import ./tally { Tally }

// Returns the party's count in each vote.
pub fn party_tallies(analysis: Analysis, party: Int) -> List<Tally> {
  List.filled_by(analysis.votes.size, at => analysis.party_tally(at, party))
}

pub fn has_position(tally: Tally) -> Bool { tally.position() is not none }

pub fn is_united(tally: Tally) -> Bool {
  tally.position() is some(choice) and tally.count(choice) == tally.total()
}

// Of the votes on which the party had a position, the share in which nobody rebelled.
pub fn unity(tallies: [Tally]) -> Share {
  Share { part: tallies.count(is_united), whole: tallies.count(has_position) }
}
