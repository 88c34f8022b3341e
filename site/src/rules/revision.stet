// Adding, correcting and removing a member's dates.
import ./member { Leave, Member }
import ./party_history { Membership, OrderError, PartyHistory }
import ./period { Period }

pub type Entry = term(Period) | leave(Leave) | membership(Membership)

// `before` is none for a new entry, and `after` is none for one that's removed. The old entry is
// found by its value, so a revision that another tab has overtaken can't land on the wrong one.
pub data Revision { before: Entry?, after: Entry? }

pub table DateError | message: Str {
  overtaken         | "This entry has been changed in another tab. Close this and open it again."
  terms_overlap     | "That overlaps another of this member's terms."
  leaves_overlap    | "That overlaps another of this member's leaves."
  same_day          | "Another of this member's memberships begins on that day."
  out_of_order      | "That date has to fall between the memberships before and after this one."
}

pub fn revised(member: Member, revision: Revision) -> Member {
  var changed = member
  if revision.before is some(:membership(was)) and revision.after is some(:membership(now)) {
    at = place_of(member.parties.memberships, was)
    changed.parties.correct(at, now) catch _ { fail DateError.out_of_order }
    return changed
  }

  if revision.before is some(entry) { remove(edit changed, entry) }
  if revision.after is some(entry) { add(edit changed, entry) }
  changed
}

fn place_of<T: Equal>(entries: [T], entry: T) -> Size {
  entries.find(entry) else fail DateError.overtaken
}

fn remove(edit member: Member, entry: Entry) {
  match entry {
    :term(term) => _ = member.terms.remove(place_of(member.terms, term))
    :leave(leave) => _ = member.leaves.remove(place_of(member.leaves, leave))
    :membership(it) => member.parties.remove(place_of(member.parties.memberships, it))
  }
}

fn add(edit member: Member, entry: Entry) {
  match entry {
    :term(term) => {
      if member.terms.any(other => other.overlaps(term)) { fail DateError.terms_overlap }
      member.terms.push(term)
      member.terms.sort_by(it => it.first)
    }
    :leave(leave) => {
      if member.leaves.any(it => it.period.overlaps(leave.period)) { fail DateError.leaves_overlap }
      member.leaves.push(leave)
      member.leaves.sort_by(it => it.period.first)
    }
    :membership(membership) => member.parties.add(membership) catch _ { fail DateError.same_day }
  }
}
