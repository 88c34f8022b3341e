// What a record's form shows of it. A form saves all of that, even the fields that weren't touched.
import time { Date }
import ./name { Name }
import ./register { Bill, Minimum, Party, Register }

// Each case holds the record's id.
pub type Record = member(Int) | party(Int) | bill(Int) | vote(Int) | settings

// A member's dates and a vote's ballots aren't here, since they're changed one at a time.
pub type Heading =
  | member(name: Name, constituency: Text)
  | party(Party)
  | bill(Bill)
  | vote(bill: Int, question: Name, day: Date)
  | settings(name: Name, minimum: Minimum)

// Returns none if the record isn't in the register.
pub fn heading_of(register: Register, record: Record) -> Heading? {
  match record {
    :member(id) => {
      member = try register.members.get(id)
      :member(member.name, member.constituency)
    }
    :party(id) => :party(try register.parties.get(id))
    :bill(id) => :bill(try register.bills.get(id))
    :vote(id) => {
      vote = try register.votes.get(id)
      :vote(vote.bill, vote.question, vote.day)
    }
    :settings => :settings(register.name, register.minimum)
  }
}
