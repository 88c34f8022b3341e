// How often a party held together.
import ./analysis { Analysis }
import ./share { Share }
import ./tally { Choice, Tally }
import ./vote { cast, is_party_count, party_ballots }

// Returns the party's count in each vote.
pub fn party_tallies(analysis: Analysis, party: Int) -> List<Tally> {
  claim result.size == analysis.votes.size
  claim every at, tally in result {
    is_party_count(tally, analysis.members(), analysis.votes[at], party)
  }

  List.filled_by(analysis.votes.size, at => analysis.party_tally(at, party))
}

pub fn has_position(tally: Tally) -> Bool {
  claim result == (2 * max(tally.ayes, max(tally.noes, tally.abstentions)) > tally.total())

  tally.position() is not none
}

pub fn is_united(tally: Tally) -> Bool {
  tally.position() is some(choice) and tally.count(choice) == tally.total()
}

// Of the votes on which the party had a position, the share in which nobody rebelled.
pub fn unity(tallies: [Tally]) -> Share {
  claim result.part == tallies.count(is_united) and result.whole == tallies.count(has_position)

  Share { part: tallies.count(is_united), whole: tallies.count(has_position) }
}

// A party is called united exactly when it had a position, and none of its members is called a
// rebel.
pub proof fn united_means_no_rebels(analysis: Analysis, at: Size, party: Int, tally: Tally) {
  require at < analysis.votes.size
  require is_party_count(tally, analysis.members(), analysis.votes[at], party)

  claim is_united(tally) == (has_position(tally) and not analysis.has_rebels(at, party))
  claim if analysis.has_rebels(at, party) { has_position(tally) }

  prove every choice: Choice {
    (tally.count(choice) > 0) == any it in analysis.standings {
      it.marks[at].seat.party == party and it.marks[at].seat.ballot == choice
    }
  } by {
    count_range(
      analysis.members(),
      member => member.parties.party_on(analysis.votes[at].day) == party
        and cast(member, analysis.votes[at], choice),
    )
  }

  prove every it in analysis.standings {
    if it.marks[at].seat.party == party { it.marks[at].follows_from(tally) }
  }
}
