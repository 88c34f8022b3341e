// Every way of changing the register. A change is a value, so it can be tried on a copy first.
import ./member { Member }
import ./name { Name }
import ./register { Bill, Minimum, Party, Refusal, Register }
import ./revision { DateError, Revision, revised }
import ./vote { Vote }

pub type Change =
  | revise(member: Int, revision: Revision)
  | put_member(Member)
  | rename_member(member: Int, name: Name, constituency: Text)
  | remove_member(Int)
  | put_party(Party)
  | remove_party(Int)
  | put_bill(Bill)
  | remove_bill(Int)
  | put_vote(Vote)
  | remove_vote(Int)
  | configure(name: Name, minimum: Minimum)
  | replace(Register)

pub data Refused { message: Text }

// Returns the register with the change made, or fails with a sentence that says why it can't be.
pub fn changed(register: Register, change: Change) -> Register {
  var next = register
  make(edit next, change) catch e {
    match e {
      Refusal(refusal) => fail Refused { message: refusal.message }
      DateError(error) => fail Refused { message: error.message }
    }
  }

  next
}

fn make(edit register: Register, change: Change) {
  match change {
    :revise(id, revision) => {
      member = register.members.get(id) else fail Refusal.unknown_member
      register.put_member(revised(member, revision))
    }
    :put_member(member) => register.put_member(member)
    :rename_member(id, name, constituency) => {
      member = register.members.get(id) else fail Refusal.unknown_member
      register.put_member(Member { ..member, name, constituency })
    }
    :remove_member(id) => register.remove_member(id)
    :put_party(party) => register.put_party(party)
    :remove_party(id) => register.remove_party(id)
    :put_bill(bill) => register.put_bill(bill)
    :remove_bill(id) => register.remove_bill(id)
    :put_vote(vote) => register.put_vote(vote)
    :remove_vote(id) => register.remove_vote(id)
    :configure(name, minimum) => (register.name, register.minimum) = (name, minimum)
    :replace(other) => register = other
  }
}
