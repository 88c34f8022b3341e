// Takes a copy of a record, and recognizes the record by it later.
import time { Date }
import ../member { Member }
import ../name { Name }
import ../register { Bill, Minimum, Party, Register }

// Each case holds the record's number.
pub type RecordId = member(Int) | party(Int) | bill(Int) | vote(Int) | settings

// A vote's ballots aren't here, since they're changed one at a time.
pub type Snapshot =
  | member(Member)
  | party(Party)
  | bill(Bill)
  | vote(bill: Int, question: Name, day: Date)
  | settings(name: Name, minimum: Minimum)

// Returns none if the record isn't in the register.
pub fn snapshot_of(register: Register, record: RecordId) -> Snapshot? {
  match record {
    :member(id) => :member(try register.members.get(id))
    :party(id) => :party(try register.parties.get(id))
    :bill(id) => :bill(try register.bills.get(id))
    :vote(id) => {
      vote = try register.votes.get(id)
      :vote(vote.bill, vote.question, vote.day)
    }
    :settings => :settings(register.name, register.minimum)
  }
}

pub fn Snapshot.name(self) -> Text {
  match self {
    :member(it) => it.name
    :party(it) => it.name
    :bill(it) => it.title
    :vote(_, question, _) => question
    :settings(name, _) => name
  }
}

fn are_namesakes(a: Member, b: Member) -> Bool {
  a.name == b.name and a.constituency == b.constituency
}

// A record's details are the fields of its own form, which saves them all, touched or not. So a
// member's dates aren't among them. None stands for a record that isn't there.
pub fn have_same_details(a: Snapshot?, b: Snapshot?) -> Bool {
  if a is some(:member(one)) and b is some(:member(other)) {
    are_namesakes(one, other)
  } else {
    a == b
  }
}

fn sat_together(a: Member, b: Member) -> Bool {
  a.terms == b.terms or a.terms.any(term => b.terms.any(other => term.overlaps(other)))
}

// Whether two members, bills or parties go by the same name. Members also need the same
// constituency and a day in office in common, since a seat can pass to a namesake.
pub fn Snapshot.resembles(self, other: Snapshot) -> Bool {
  match (self, other) {
    (:member(a), :member(b)) => are_namesakes(a, b) and sat_together(a, b)
    (:bill(a), :bill(b)) => a.title == b.title
    (:party(a), :party(b)) => a.name == b.name
    else => false
  }
}

pub fn Snapshot.has_namesake(self, register: Register) -> Bool {
  match self {
    :member(own) => register.members.any((id, it) => id != own.id and are_namesakes(it, own))
    :bill(own) => register.bills.any((id, it) => id != own.id and it.title == own.title)
    :party(own) => register.parties.any((id, it) => id != own.id and it.name == own.name)
    :vote(_, _, _) | :settings(_, _) => false
  }
}
