// What a form saw, which guards its save against another tab.
//
// While a form is open, another tab can change a record. It can even pass the record's number to a
// different one, by removing it and adding the next, or by opening a file. So a form keeps a
// snapshot of each record from when it first showed it, and a save is refused unless:
//
// - each member, bill or party that it names is still the same one, though it may be corrected
// - the record that it edits still has the same details, or if it's new, still isn't there.
//
// A form does just one thing for this. It says what it's about, and saves through that:
//
//     live form = form_about(:bill(bill?.id))
//     … @form.save(:put_bill(entered), "Saved.")
//
// Beside this file, topic.stet lists each form's records, snapshot.stet recognizes one, and
// saving.stet makes the checks. stray_ballots.stet is for a vote's form, and doubt.stet has the
// wording. A new kind of change needs its line in topic.stet.
import ../register { Register }
import ./doubt { Doubt }
import ./snapshot { RecordId, Snapshot, have_same_details, snapshot_of }
import ./topic { Records }

// What has become of a record. It's `corrected` if its name shows that it's still the same one. One
// that has been renamed is `lost`, since it can't be told from another that has taken its number.
type Fate = unchanged | corrected | lost

// A record as it was when a form first showed it, and what the form has since heard of it.
data Sighting { snapshot: Snapshot, had_namesake: Bool, heard: Fate = :unchanged }

fn Sighting.fate(self, record: RecordId, register: Register) -> Fate {
  now = snapshot_of(register, record) else return :lost
  if now == @snapshot or @heard == :lost { return @heard }
  is_told_by_name = not @had_namesake and not now.has_namesake(register)
  if is_told_by_name and now.resembles(@snapshot) { :corrected } else { :lost }
}

pub type Seen { sightings: Map<RecordId, Sighting> }

pub fn Seen.new() -> Seen { Seen { sightings: Map() } }

// Returns what a form has seen, once it depends on these records and shows this register. A record
// that was lost stays so while it's among them, even if a namesake takes its place.
pub fn Seen.following(self, records: Records, register: Register) -> Seen {
  claim every record, now in result.sightings {
    if @sightings.get(record) is some(was) {
      now.snapshot == was.snapshot and (if was.heard == :lost { now.heard == :lost })
    } else {
      snapshot_of(register, record) == now.snapshot
    }
  }

  var sightings = Map<RecordId, Sighting>()
  for record in records.all() {
    if @sightings.get(record) is some(it) {
      sightings[record] = Sighting { ..it, heard: it.fate(record, register) }
    } else if snapshot_of(register, record) is some(snapshot) {
      sightings[record] = Sighting { snapshot, had_namesake: snapshot.has_namesake(register) }
    }
  }

  Seen { sightings }
}

// Returns the record as it was first seen, or none if it hasn't been.
pub fn Seen.snapshot(self, record: RecordId) -> read Snapshot? {
  (try @sightings.get(record)).snapshot
}

// Whether the record's details differ from those that were seen.
pub fn Seen.is_overtaken(self, record: RecordId, register: Register) -> Bool {
  not have_same_details(snapshot_of(register, record), @snapshot(record))
}

// Says why nothing can be saved for this record, or returns none if it's still the same one.
pub fn Seen.doubt(self, record: RecordId, register: Register) -> Doubt? {
  claim if result is none { @is_true_of(record, register) }
  claim if @is_undisturbed(record, register) { result is none }

  sighting = @sightings.get(record) else return :unseen
  if sighting.fate(record, register) == :lost { :lost(sighting.snapshot.name()) } else { none }
}

// Lets a preview refuse before anyone tries to save. It covers every record that's been seen.
pub fn Seen.first_doubt(self, register: Register) -> Doubt? {
  @sightings.keys().filter_map(record => @doubt(record, register)).first()
}

pub fn Seen.is_corrected(self, record: RecordId, register: Register) -> Bool {
  @sightings.get(record) is some(it) and it.fate(record, register) == :corrected
}

// Whether the number is still that of a record with the name that the form saw.
pub spec fn Seen.is_true_of(self, record: RecordId, register: Register) -> Bool {
  @sightings.get(record) is some(seen) and seen.heard != :lost and match (record, seen.snapshot) {
    (:member(id), :member(was)) => register.members.get(id) is some(it)
      and it.name == was.name
      and it.constituency == was.constituency
    (:bill(id), :bill(was)) => register.bills.get(id) is some(it) and it.title == was.title
    (:party(id), :party(was)) => register.parties.get(id) is some(it) and it.name == was.name
    (:vote(_) | :settings, was) => snapshot_of(register, record) == was
    else => false
  }
}

// Whether the form has seen the record exactly as it is, and has heard of no change to it.
pub spec fn Seen.is_undisturbed(self, record: RecordId, register: Register) -> Bool {
  @sightings.get(record) is some(seen)
    and seen.heard == :unchanged
    and snapshot_of(register, record) == seen.snapshot
}
