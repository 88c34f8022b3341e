// Which party a member belonged to on each day.
import json { Json }
import time { Date }

// A membership lasts until the next one begins, so a defection is one date, and nobody can be in
// two parties at once. With no party, the member sits as an independent.
pub data Membership { since: Date, party: Int? }
pub Membership is Json

pub type OrderError = same_day | out_of_order

pub type PartyHistory { pub readonly memberships: List<Membership> }
  // allow(slow-guard): A member changes party only a few times.
  claim every later in 0..@memberships.size {
    every earlier in 0..later { @memberships[earlier].since < @memberships[later].since }
  }

pub PartyHistory is Json

pub fn PartyHistory.new() -> PartyHistory { PartyHistory { memberships: [] } }

// Whether this membership had begun by that day, and no other had replaced it.
spec fn PartyHistory.is_current(self, membership: Membership, day: Date) -> Bool {
  membership.since <= day
    and (every other in @memberships { not (membership.since < other.since <= day) })
}

// Before their first membership, a member is an independent.
pub fn PartyHistory.party_on(self, day: Date) -> Int? {
  claim every membership in @memberships {
    if @is_current(membership, day) { result == membership.party }
  }

  claim if @memberships.all(membership => day < membership.since) { result is none }
  claim result is none or any membership in @memberships { membership.party == result }

  at = try @memberships.find_last_where(membership => membership.since <= day)
  @memberships[at].party
}

// A party changes only on a day when a membership begins.
pub proof fn party_lasts(history: PartyHistory, from: Date, to: Date) {
  require from <= to and every it in history.memberships { it.since <= from or to < it.since }
  claim history.party_on(to) == history.party_on(from)
}

pub fn PartyHistory.latest(self) -> Int? { (try @memberships.last()).party }

pub fn PartyHistory.add(edit self, added: Membership) {
  claim fails == (old @memberships).any(membership => membership.since == added.since)
  claim if fails { identical(self, old self) } else { @party_on(added.since) == added.party }
  claim if succeeds { is_permutation(@memberships, old @memberships + [added]) }
  claim if succeeds and (old @memberships).all(it => it.since <= added.since) {
    @memberships == old @memberships + [added]
  }

  claim every day: Date {
    if day < added.since { @party_on(day) == (old self).party_on(day) }
  }

  if @memberships.any(membership => membership.since == added.since) { fail OrderError.same_day }
  at = @memberships.find_where(membership => added.since < membership.since) else @memberships.size
  @memberships.insert(at, added)
}

// Whether moving a membership's date would take it to another's, or past that.
pub spec fn passes(was: Membership, now: Membership, other: Membership) -> Bool {
  other.since == now.since or (other.since < was.since) != (other.since < now.since)
}

// A date can't be moved past another membership's, since that would rewrite the other one too.
pub fn PartyHistory.correct(edit self, at: Size, corrected: Membership) {
  require at < @memberships.size
  spec was = old @memberships[at]
  claim fails == any other in old @memberships { other != was and passes(was, corrected, other) }
  claim if fails {
    identical(self, old self)
  } else {
    @party_on(corrected.since) == corrected.party
  }

  claim if succeeds {
    @memberships == (old @memberships).with_item_at(at, corrected)
  }

  // Moving a date changes the member's party only on the days between the old date and the new.
  claim every day: Date {
    if corrected.party == was.party and (day < was.since) == (day < corrected.since) {
      @party_on(day) == (old self).party_on(day)
    }
  }

  if at > 0 and corrected.since <= @memberships[at - 1].since { fail OrderError.out_of_order }
  if @memberships.get(at + 1) is some(next) and next.since <= corrected.since {
    fail OrderError.out_of_order
  }

  @memberships[at] = corrected
}

pub fn PartyHistory.remove(edit self, at: Size) {
  require at < @memberships.size
  claim @memberships == (old @memberships)[..at] + (old @memberships)[at + 1..]

  _ = @memberships.remove(at)
}
