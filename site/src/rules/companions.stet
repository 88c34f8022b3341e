// How often two members vote alike, and who each one is closest to.
import ./register { Minimum }
import ./share { Share }
import ./standing { Standing }
import ./vote { Mark }

// How many companions a member's page lists.
pub const closest_count = 5

pub data Companion { key id: Int, agreement: Share }

pub fn both_voted(a: Mark, b: Mark) -> Bool { a.did_vote() and b.did_vote() }

pub fn voted_alike(a: Mark, b: Mark) -> Bool { a.did_vote() and a.seat.ballot == b.seat.ballot }

// Only the votes in which both took part count, so being away together isn't agreement.
pub fn agreement(a: [Mark], b: [Mark]) -> Share {
  require a.size == b.size
  claim result.whole == range_list(0, a.size).count(i => both_voted(a[i], b[i]))
  claim result.part == range_list(0, a.size).count(i => voted_alike(a[i], b[i]))

  var alike: Size = 0, shared: Size = 0
  for i in 0..a.size {
    if both_voted(a[i], b[i]) { shared += 1 }
    if voted_alike(a[i], b[i]) { alike += 1 }
  }

  Share { part: alike, whole: shared }
}

// Of two who agree equally often, the one with more votes to show it is closer.
fn is_closer(a: Companion, b: Companion) -> Bool {
  a.agreement.beats(b.agreement)
    or (not b.agreement.beats(a.agreement) and a.agreement.whole > b.agreement.whole)
}

// Returns everyone who shares enough votes with this member, the closest first.
pub fn companions(own: Standing, all: [Standing], minimum: Minimum) -> List<Companion> {
  claim every it in result { it.id != own.member.id and it.agreement.whole >= minimum }

  var found = all
    .map(other => Companion { id: other.member.id, agreement: agreement(own.marks, other.marks) })
    .filter(it => it.id != own.member.id and it.agreement.whole >= minimum)
  found.sort_with(is_closer)
  found
}
