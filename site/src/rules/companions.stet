// How often two members vote alike, and who each one is closest to.
import ./member { Member }
import ./register { Minimum }
import ./share { Share }
import ./standing { Standing }
import ./vote { Mark, Vote, attended }

// How many companions a member's page lists.
pub const closest_count = 5

pub data Companion { key id: Int, agreement: Share }

pub fn both_voted(a: Mark, b: Mark) -> Bool { a.did_vote() and b.did_vote() }

pub fn voted_alike(a: Mark, b: Mark) -> Bool { a.did_vote() and a.seat.ballot == b.seat.ballot }

// The specs below read the ballots themselves, so they share no mistake with the functions above.

pub spec fn shared_votes(a: [Mark], b: [Mark]) -> Int {
  range_list(0, min(a.size, b.size))
    .count(i => a[i].seat.ballot is not none and b[i].seat.ballot is not none)
}

pub spec fn alike_votes(a: [Mark], b: [Mark]) -> Int {
  range_list(0, min(a.size, b.size))
    .count(i => a[i].seat.ballot is some(choice) and b[i].seat.ballot == choice)
}

pub spec fn can_be_companion(own: Standing, other: Standing, minimum: Minimum) -> Bool {
  other.member.id != own.member.id and shared_votes(own.marks, other.marks) >= minimum
}

pub spec fn Companion.is_of(self, own: Standing, other: Standing) -> Bool {
  @id == other.member.id
    and @agreement.part == alike_votes(own.marks, other.marks)
    and @agreement.whole == shared_votes(own.marks, other.marks)
}

// Whether this one agrees in a larger exact fraction of votes, or in the same fraction of more.
pub spec fn Companion.outranks(self, other: Companion) -> Bool {
  (a, b) = (@agreement, other.agreement)
  a.part * b.whole > b.part * a.whole
    or (a.part * b.whole == b.part * a.whole and a.whole > b.whole)
}

// Counted from true marks, agreement is what the register's own ballots and dates say.
pub proof fn agreement_follows_the_ballots(
  own: Standing,
  other: Standing,
  members: [Member],
  votes: [Vote],
) {
  require own.has_true_marks(members, votes) and other.has_true_marks(members, votes)

  spec (a, b) = (own.member, other.member)
  claim shared_votes(own.marks, other.marks)
    == votes.count(vote => attended(a, vote) and attended(b, vote))
  claim alike_votes(own.marks, other.marks) == votes.count(
    vote => attended(a, vote)
      and attended(b, vote)
      and vote.ballots.get(a.id) == vote.ballots.get(b.id)
  )
}

// Only the votes in which both took part count, so being away together isn't agreement.
pub fn agreement(a: [Mark], b: [Mark]) -> Share {
  require a.size == b.size
  claim result.whole == shared_votes(a, b) and result.part == alike_votes(a, b)

  var alike: Size = 0, shared: Size = 0
  for i in 0..a.size {
    if both_voted(a[i], b[i]) { shared += 1 }
    if voted_alike(a[i], b[i]) { alike += 1 }
  }

  Share { part: alike, whole: shared }
}

fn companion_of(own: Standing, other: Standing) -> Companion {
  claim result.is_of(own, other)

  Companion { id: other.member.id, agreement: agreement(own.marks, other.marks) }
}

fn qualifies(companion: Companion, own: Standing, minimum: Minimum) -> Bool {
  companion.id != own.member.id and companion.agreement.whole >= minimum
}

// Of two who agree equally often, the one with more votes to show it is closer.
fn is_closer(a: Companion, b: Companion) -> Bool {
  claim result == a.outranks(b)

  // These products can't overflow, which the proof that the sort is in order depends on.
  (x, y) = (a.agreement, b.agreement)
  (i128(x.part) * y.whole, x.whole) > (i128(y.part) * x.whole, y.whole)
}

// Returns everyone who shares enough votes with this member, the closest first.
pub fn companions(own: Standing, all: [Standing], minimum: Minimum) -> List<Companion> {
  require every other in all { other.marks.size == own.marks.size }
  claim every it in result { it.id != own.member.id and it.agreement.whole >= minimum }
  claim every it in result {
    any other in all { it.is_of(own, other) }
  }

  claim every other in all {
    if can_be_companion(own, other, minimum) {
      any it in result { it.is_of(own, other) }
    }
  }

  claim result.size == all.count(other => can_be_companion(own, other, minimum))
  claim result.sorted((a, b) => a.outranks(b))
  claim if all.all_distinct(it => it.member.id) { result.all_distinct(it => it.id) }

  var found = all.map(other => companion_of(own, other)).filter(it => qualifies(it, own, minimum))

  spec unsorted = found
  found.sort_with(is_closer)
  proof permutation_distinct(found, unsorted, it => it.id)
  found
}

// Whether the member at `other` is among the closest to `own`. It's quicker than listing them,
// since it stops as soon as it has found enough who come first.
pub fn is_among_closest(own: Standing, other: Int, all: [Standing], minimum: Minimum) -> Bool {
  rival = companion_of(own, all[other])
  if not qualifies(rival, own, minimum) { return false }

  var ahead = 0
  for at, standing in all {
    companion = companion_of(own, standing)

    // Those who are equally close stay in the order that they came in.
    comes_first = if at < other {
      not is_closer(rival, companion)
    } else {
      is_closer(companion, rival)
    }

    if comes_first and qualifies(companion, own, minimum) { ahead += 1 }
    if ahead == closest_count { return false }
  }

  true
}
