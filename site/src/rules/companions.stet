// How often two members vote alike, and who each one is closest to.
import ./register { Minimum }
import ./share { Share }
import ./standing { Standing }
import ./vote { Mark }

// How many companions a member's page lists.
pub const closest_count = 5

pub data Companion { key id: Int, agreement: Share }

pub fn both_voted(a: Mark, b: Mark) -> Bool { a.did_vote() and b.did_vote() }

pub fn voted_alike(a: Mark, b: Mark) -> Bool { a.did_vote() and a.seat.ballot == b.seat.ballot }

// Only the votes in which both took part count, so being away together isn't agreement.
pub fn agreement(a: [Mark], b: [Mark]) -> Share {
  require a.size == b.size
  claim result.whole == range_list(0, a.size).count(i => both_voted(a[i], b[i]))
  claim result.part == range_list(0, a.size).count(i => voted_alike(a[i], b[i]))

  var alike: Size = 0, shared: Size = 0
  for i in 0..a.size {
    if both_voted(a[i], b[i]) { shared += 1 }
    if voted_alike(a[i], b[i]) { alike += 1 }
  }

  Share { part: alike, whole: shared }
}

fn companion_of(own: Standing, other: Standing) -> Companion {
  Companion { id: other.member.id, agreement: agreement(own.marks, other.marks) }
}

fn qualifies(companion: Companion, own: Standing, minimum: Minimum) -> Bool {
  companion.id != own.member.id and companion.agreement.whole >= minimum
}

// Of two who agree equally often, the one with more votes to show it is closer.
fn is_closer(a: Companion, b: Companion) -> Bool {
  a.agreement.beats(b.agreement)
    or (not b.agreement.beats(a.agreement) and a.agreement.whole > b.agreement.whole)
}

// Returns everyone who shares enough votes with this member, the closest first.
pub fn companions(own: Standing, all: [Standing], minimum: Minimum) -> List<Companion> {
  claim every it in result { it.id != own.member.id and it.agreement.whole >= minimum }

  var found = all.map(other => companion_of(own, other)).filter(it => qualifies(it, own, minimum))
  found.sort_with(is_closer)
  found
}

// Whether the member at `other` is among the closest to `own`. It's quicker than listing them,
// since it stops as soon as it has found enough who come first.
pub fn is_among_closest(own: Standing, other: Int, all: [Standing], minimum: Minimum) -> Bool {
  rival = companion_of(own, all[other])
  if not qualifies(rival, own, minimum) { return false }

  var ahead = 0
  for at, standing in all {
    companion = companion_of(own, standing)

    // Those who are equally close stay in the order that they came in.
    comes_first = if at < other {
      not is_closer(rival, companion)
    } else {
      is_closer(companion, rival)
    }

    if comes_first and qualifies(companion, own, minimum) { ahead += 1 }
    if ahead == closest_count { return false }
  }

  true
}
