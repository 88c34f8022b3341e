// Which members, bills and parties a form means. A change names them by number, but another tab can
// pass a number to a different record, by removing one and adding the next, or by opening a file.
import ./change { Change, Refused, changed }
import ./heading { Heading }
import ./member { Member, could_attend }
import ./register { Bill, Party, Register }
import ./revision { Entry }
import ./vote_draft { VoteDraft }

// Each case holds the record's id.
pub type Subject = member(Int) | bill(Int) | party(Int)

type Snapshot = member(Member) | bill(Bill) | party(Party)

fn snapshot_of(register: Register, subject: Subject) -> Snapshot? {
  match subject {
    :member(id) => :member(try register.members.get(id))
    :bill(id) => :bill(try register.bills.get(id))
    :party(id) => :party(try register.parties.get(id))
  }
}

fn Snapshot.name(self) -> Text {
  match self {
    :member(it) => it.name
    :bill(it) => it.title
    :party(it) => it.name
  }
}

fn are_namesakes(a: Member, b: Member) -> Bool {
  a.name == b.name and a.constituency == b.constituency
}

fn sat_together(a: Member, b: Member) -> Bool {
  a.terms == b.terms or a.terms.any(term => b.terms.any(other => term.overlaps(other)))
}

// Whether the two go by the same name. Members also need the same constituency and a day in office
// in common, since a seat can pass to a namesake.
fn Snapshot.resembles(self, other: Snapshot) -> Bool {
  match (self, other) {
    (:member(a), :member(b)) => are_namesakes(a, b) and sat_together(a, b)
    (:bill(a), :bill(b)) => a.title == b.title
    (:party(a), :party(b)) => a.name == b.name
    else => false
  }
}

fn Snapshot.has_namesake(self, register: Register) -> Bool {
  match self {
    :member(own) => register.members.any((id, it) => id != own.id and are_namesakes(it, own))
    :bill(own) => register.bills.any((id, it) => id != own.id and it.title == own.title)
    :party(own) => register.parties.any((id, it) => id != own.id and it.name == own.name)
  }
}

// What has become of a record. It's `corrected` if its name shows that it's still the same one. One
// that has been renamed is `lost`, since it can't be told from another that has taken its number.
type Fate = unchanged | corrected | lost

// A record as it was when a form first named it, and what the form has since heard of it.
data Sighting { record: Snapshot, had_namesake: Bool, heard: Fate = :unchanged }

fn Sighting.fate(self, subject: Subject, register: Register) -> Fate {
  now = snapshot_of(register, subject) else return :lost
  if now == @record or @heard == :lost { return @heard }
  is_told_by_name = not @had_namesake and not now.has_namesake(register)
  if is_told_by_name and now.resembles(@record) { :corrected } else { :lost }
}

pub type Meant { sightings: Map<Subject, Sighting> }

pub fn Meant.new() -> Meant { Meant { sightings: Map() } }

// Returns what a form means, once it names these subjects and shows this register. A record that
// was lost stays so while it's named, even if a namesake takes its place.
pub fn Meant.following(self, subjects: [Subject], register: Register) -> Meant {
  claim every subject, now in result.sightings {
    if @sightings.get(subject) is some(was) {
      now.record == was.record and (if was.heard == :lost { now.heard == :lost })
    } else {
      snapshot_of(register, subject) == now.record
    }
  }

  var sightings = Map<Subject, Sighting>()
  for subject in subjects {
    if @sightings.get(subject) is some(it) {
      sightings[subject] = Sighting { ..it, heard: it.fate(subject, register) }
    } else if snapshot_of(register, subject) is some(record) {
      sightings[subject] = Sighting { record, had_namesake: record.has_namesake(register) }
    }
  }

  Meant { sightings }
}

pub fn party_subject(entry: Entry?) -> Subject? {
  if entry is some(:membership(it)) and it.party is some(id) { :party(id) } else { none }
}

// The members, bills and parties that a change refers to. An import goes by name, and a party's or
// a bill's own form has its whole record for a heading.
pub fn subjects_of(change: Change, register: Register) -> List<Subject> {
  claim match change {
    :revise(id, revision) => result.has(:member(id))
      and (if party_subject(revision.after) is some(party) { result.has(party) })
    :put_member(member) => every it in member.parties.memberships {
      if it.party is some(id) { result.has(:party(id)) }
    }
    :rename_member(id, _, _) | :remove_member(id) => result.has(:member(id))
    :merge(merger) => result.has(:member(merger.kept)) and result.has(:member(merger.duplicate))
    :enter_vote(draft) => result.has(:bill(draft.bill))
      and every id, _ in draft.entered { result.has(:member(id)) }
    else => true
  }

  match change {
    :revise(id, revision) =>
      [Subject.member(id)] + [revision.before, revision.after].filter_map(party_subject)
    :put_member(member) =>
      member.parties.memberships.filter_map(it => party_subject(:membership(it)))
    :rename_member(id, _, _) | :remove_member(id) => [:member(id)]
    :merge(merger) => [:member(merger.kept), :member(merger.duplicate)]
    :enter_vote(draft) => bill_of(draft.id, register)
      + [Subject.bill(draft.bill)]
      + draft.entered.keys().map(id => Subject.member(id))
    :remove_vote(id) => bill_of(id, register)
    :put_party(_) | :remove_party(_) | :put_bill(_) | :remove_bill(_) => []
    :configure(_, _) | :replace(_) | :apply_import(_) => []
  }
}

fn bill_of(vote: Int?, register: Register) -> List<Subject> {
  if vote is some(id) and register.votes.get(id) is some(it) { [:bill(it.bill)] } else { [] }
}

// Says why nothing can be saved for this subject, or returns none if it's still the one that's
// meant.
pub fn Meant.doubt(self, subject: Subject, register: Register) -> Text? {
  claim if result is none { @is_true_of(subject, register) }
  claim if @is_undisturbed(subject, register) { result is none }

  sighting = @sightings.get(subject) else return "This has been changed in another tab."
  if sighting.fate(subject, register) != :lost { return none }
  "{sighting.record.name()} has been removed or changed in another tab."
}

pub fn Meant.first_doubt(self, register: Register) -> Text? {
  @sightings.keys().filter_map(subject => @doubt(subject, register)).first()
}

// Whether a member who can't attend, and has a ballot entered, couldn't by the dates that were
// seen.
spec fn Meant.spares_ballot(self, draft: VoteDraft, id: Int, register: Register) -> Bool {
  if draft.entered.get(id) is some(some(_)) and draft.day is some(day) {
    could_attend(register.members[id], day)
      or (@sightings[:member(id)].record is :member(was) and not could_attend(was, day))
  }
}

// Says why the ballot that's been entered for this member can't be saved, or returns none.
fn Meant.ballot_doubt(self, draft: VoteDraft, id: Int, register: Register) -> Text? {
  claim if result is none { @spares_ballot(draft, id, register) }

  if @doubt(:member(id), register) is some(reason) { return reason }
  member = register.members[id]
  if draft.entered.get(id) is some(some(_))
      and member.duty_on(try draft.day) != :expected
      and @sightings[:member(id)].fate(:member(id), register) == :corrected {
    return "{member.name}'s dates have been changed in another tab, and they couldn't attend on this day."
  }

  none
}

// A ballot that's been entered, and can't be saved because of what another tab has done.
pub data Stray { key member: Int, name: Text, reason: Text }

pub fn Meant.strays(self, draft: VoteDraft, register: Register) -> List<Stray> {
  draft.entered.keys().filter_map(id => {
    name = (try @sightings.get(:member(id))).record.name()
    Stray { member: id, name, reason: try @ballot_doubt(draft, id, register) }
  })
}

// Whether the number is still that of a record with the name that the form saw.
spec fn Meant.is_true_of(self, subject: Subject, register: Register) -> Bool {
  @sightings.get(subject) is some(seen) and seen.heard != :lost and match (subject, seen.record) {
    (:member(id), :member(was)) => register.members.get(id) is some(it)
      and it.name == was.name
      and it.constituency == was.constituency
    (:bill(id), :bill(was)) => register.bills.get(id) is some(it) and it.title == was.title
    (:party(id), :party(was)) => register.parties.get(id) is some(it) and it.name == was.name
    else => false
  }
}

// Whether the form has seen the record exactly as it is, and has heard of no change to it.
spec fn Meant.is_undisturbed(self, subject: Subject, register: Register) -> Bool {
  @sightings.get(subject) is some(seen)
    and seen.heard == :unchanged
    and snapshot_of(register, subject) == seen.record
}

// Makes the change as `changed` does, unless another tab has put its subjects in doubt.
pub fn changed_as_meant(
  register: Register,
  change: Change,
  seen: Heading?,
  meant: Meant,
) -> Register {
  claim if succeeds {
    changed(register, change, seen: seen) returns it and identical(it, result)
  }

  claim if every it in subjects_of(change, register) { meant.is_undisturbed(it, register) } {
    succeeds == (changed(register, change, seen: seen) returns _)
  }

  // Nobody's record changes, but for a member whom the form meant.
  claim if succeeds and change is not :replace(_) {
    every id, member in register.members {
      result.members.get(id) == member
        or meant.is_true_of(:member(id), register)
        or (change is :put_member(it) and it.id == id)
    }
  }

  // No membership is given in a party that the form didn't mean.
  claim if succeeds and change is :revise(_, revision) {
    if revision.after is some(:membership(it)) and it.party is some(party) {
      meant.is_true_of(:party(party), result)
    }
  }

  claim if succeeds and change is :put_member(member) {
    every it in member.parties.memberships {
      if it.party is some(party) { meant.is_true_of(:party(party), result) }
    }
  }

  // A vote goes under the bill that was meant. Each ballot goes to the member who was meant, and is
  // left out only if they couldn't attend by the dates that the form saw.
  claim if succeeds and change is :enter_vote(draft) and draft.vote(register) is some(vote) {
    meant.is_true_of(:bill(draft.bill), result) and every id, ballot in draft.entered {
      meant.is_true_of(:member(id), result)
        and (result.ballot(vote.id, id) == ballot
          or (meant.sightings[:member(id)].record is :member(was)
            and not could_attend(was, vote.day)))
    }
  }

  for subject in subjects_of(change, register) {
    reason = meant.doubt(subject, register) else continue
    is_ballot = change is :enter_vote(_) and subject is :member(_)
    fail Refused { message: if is_ballot { "{reason} {ballot_advice}" } else { advised(reason) } }
  }

  prove every it in subjects_of(change, register) { meant.is_true_of(it, register) }
  if change is :enter_vote(draft) {
    for id, _ in draft.entered {
      if meant.ballot_doubt(draft, id, register) is some(reason) {
        fail Refused { message: "{reason} {ballot_advice}" }
      }
    }

    prove every id, _ in draft.entered { meant.spares_ballot(draft, id, register) }
  }

  changed(register, change, seen: seen)
}

const ballot_advice = "Discard their ballot to save the rest."

pub fn advised(reason: Str) -> Text { "{reason} Close this and open it again." }
