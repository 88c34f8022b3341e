// Adding, correcting and removing a member's dates.
import time { Date }
import ./member { Leave, Member }
import ./party_history { Membership, OrderError, PartyHistory, passes }
import ./period { Period }

pub type Entry = term(Period) | leave(Leave) | membership(Membership)

// Returns none unless the entry is a membership of a party.
pub fn party_of(entry: Entry?) -> Int? {
  if entry is some(:membership(it)) { it.party } else { none }
}

// `before` is none for a new entry, and `after` is none for one that's removed. The old entry is
// found by its value, so a revision that another tab has overtaken can't land on the wrong one.
pub data Revision { before: Entry?, after: Entry? }

pub table DateError | message: Str {
  overtaken         | "This entry has been changed in another tab. Close this and open it again."
  terms_overlap     | "That overlaps another of this member's terms."
  leaves_overlap    | "That overlaps another of this member's leaves."
  same_day          | "Another of this member's memberships begins on that day."
  out_of_order      | "That date has to fall between the memberships before and after this one."
}

// How many times a member's record has this entry.
spec fn copies(member: Member, entry: Entry) -> Int {
  match entry {
    :term(term) => member.terms.count_of(term)
    :leave(leave) => member.leaves.count_of(leave)
    :membership(membership) => member.parties.memberships.count_of(membership)
  }
}

// Whether `now` is `was` with the old entry taken out, the new one put in, and nothing else
// changed.
pub spec fn Revision.turns(self, was: Member, now: Member) -> Bool {
  identical(now, Member { ..was, terms: now.terms, leaves: now.leaves, parties: now.parties })
    and every entry: Entry {
      copies(now, entry) == copies(was, entry) - Int(@before == entry) + Int(@after == entry)
    }
}

// Whether no day is in two of a member's terms, or in two of their leaves.
pub spec fn has_no_overlaps(member: Member) -> Bool {
  are_apart(member.terms) and are_apart(member.leaves.map(leave => leave.period))
}

spec fn are_apart(periods: [Period]) -> Bool {
  every i, a in periods {
    every j, b in periods { i == j or not a.overlaps(b) }
  }
}

// Whether the revision moves a membership's date, and `day` isn't between the old date and the new.
pub spec fn Revision.is_move_clear_of(self, day: Date) -> Bool {
  @before is some(:membership(was))
    and @after is some(:membership(now))
    and was.party == now.party
    and (day < was.since) == (day < now.since)
}

// Whether two entries can't both be true of one member.
spec fn clash(a: Entry, b: Entry) -> Bool {
  match (a, b) {
    (:term(one), :term(other)) => one.overlaps(other)
    (:leave(one), :leave(other)) => one.period.overlaps(other.period)
    (:membership(one), :membership(other)) => one.since == other.since
    else => false
  }
}

// Whether the new entry clashes with one that stays, or is a membership that's moved past one.
spec fn Revision.collides_with(self, staying: Entry) -> Bool {
  match (@before, @after, staying) {
    (some(:membership(was)), some(:membership(now)), :membership(other)) => passes(was, now, other)
    (_, some(added), _) => clash(staying, added)
    else => false
  }
}

// Whether the old entry is still on record, and the new one collides with none of the others.
pub spec fn Revision.fits(self, member: Member) -> Bool {
  (if @before is some(entry) { copies(member, entry) > 0 }) and every entry: Entry {
    if copies(member, entry) > Int(@before == entry) { not @collides_with(entry) }
  }
}

pub fn revised(member: Member, revision: Revision) -> Member {
  claim succeeds == revision.fits(member)
  claim if succeeds { revision.turns(member, result) }
  claim if succeeds and has_no_overlaps(member) { has_no_overlaps(result) }
  claim if succeeds {
    every day: Date {
      if revision.is_move_clear_of(day) {
        result.parties.party_on(day) == member.parties.party_on(day)
      }
    }
  }

  var changed = member
  if revision.before is some(:membership(was)) and revision.after is some(:membership(now)) {
    at = place_of(member.parties.memberships, was)
    prove every other in member.parties.memberships { copies(member, :membership(other)) > 0 }
    changed.parties.correct(at, now) catch _ { fail DateError.out_of_order }
    return changed
  }

  if revision.before is some(entry) { remove(edit changed, entry) }
  if revision.after is some(entry) { add(edit changed, entry) }
  changed
}

fn place_of<T: Equal>(entries: [T], entry: T) -> Size {
  entries.find(entry) else fail DateError.overtaken
}

fn remove(edit member: Member, entry: Entry) {
  claim fails == (copies(old member, entry) == 0)
  claim if succeeds {
    Revision { before: entry, after: none }.turns(old member, member)
  }

  claim if has_no_overlaps(old member) { has_no_overlaps(member) }

  match entry {
    :term(term) => _ = member.terms.remove(place_of(member.terms, term))
    :leave(leave) => _ = member.leaves.remove(place_of(member.leaves, leave))
    :membership(it) => member.parties.remove(place_of(member.parties.memberships, it))
  }
}

fn add(edit member: Member, entry: Entry) {
  claim fails == any other: Entry { copies(old member, other) > 0 and clash(other, entry) }
  claim if succeeds {
    Revision { before: none, after: entry }.turns(old member, member)
  }

  claim if has_no_overlaps(old member) { has_no_overlaps(member) }

  prove every it in member.terms { copies(member, :term(it)) > 0 }
  prove every it in member.leaves { copies(member, :leave(it)) > 0 }
  prove every it in member.parties.memberships { copies(member, :membership(it)) > 0 }
  match entry {
    :term(term) => {
      if member.terms.any(other => other.overlaps(term)) { fail DateError.terms_overlap }
      member.terms.push(term)
      member.terms.sort_by(it => it.first)
    }
    :leave(leave) => {
      if member.leaves.any(it => it.period.overlaps(leave.period)) { fail DateError.leaves_overlap }
      member.leaves.push(leave)
      member.leaves.sort_by(it => it.period.first)
    }
    :membership(membership) => member.parties.add(membership) catch _ { fail DateError.same_day }
  }
}
