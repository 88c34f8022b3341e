// Imports a roll call, which may hold many votes.
import ../rules/import_result { keeps_records }
import ../rules/register { Bill, Register, unused_id }
import ../rules/vote { Vote }
import ../words { full_name }
import ./entry { Entry, Motion, VoteKey, directory_of, entry_in, gives, key_of_vote }
import ./note { Note, party_in, was_in }
import ./problem { Problems }
import ./sheet { Sheet }
import ./word { Word, key_of }

// `own` has the rows that name one member.
fn find_conflicts(register: Register, id: Int, own: [Entry], edit problems: Problems) {
  member = register.members[id]
  name = full_name(member.name, member.constituency)
  for _, same in own.group_by(it => it.motion.key()) {
    if same.all(it => it.ballot == same[0].ballot) { continue }
    problems.add(
      same.map(it => it.row),
      "{name} has different ballots in {same[0].motion.title()}.",
    )
  }

  placed = own.filter(it => it.naming.constituency is not none)
  if placed.any(it => it.naming.constituency?.key != placed[0].naming.constituency?.key) {
    problems.add(
      placed.map(it => it.row),
      "{name} has different constituencies here, and the register doesn't say which is right.",
    )
  }
}

fn note_party(register: Register, id: Int, own: [Entry], edit notes: List<Note>) {
  others = own.filter(
    it => it.party is not none
      and not was_in(register, register.members[id], party_in(it.party), it.motion.day)
  )
  first = others.min_by(it => it.motion.day) else return
  notes.push(Note { member: id, finding: :other_party(first.motion.day, party_in(first.party)) })
}

// Returns the id of the bill that has this title, and adds the bill if there's none.
fn bill_titled(edit register: Register, title: Word) -> Int {
  for id, bill in register.bills {
    if key_of(bill.title) == title.key { return id }
  }

  id = unused_id(register.bills)
  register.put_bill(Bill { id, title: title.text })
  id
}

// Returns the id of the vote on this motion, and adds one with no ballots if there's none.
fn vote_on(edit register: Register, motion: Motion) -> Int {
  for id, vote in register.votes {
    if vote.day == motion.day and key_of_vote(register, vote) == motion.key() { return id }
  }

  bill = bill_titled(edit register, motion.bill)
  vote = Vote {
    id: unused_id(register.votes),
    bill,
    question: motion.question.text,
    day: motion.day,
  }

  register.put_vote(vote) catch _ { panic("its bill has been added") }
  vote.id
}

fn with_entries(register: Register, entries: [Entry]) -> Register {
  var after = register, ids = Map<VoteKey, Int>()
  for it in entries {
    if not ids.has(it.motion.key()) { ids[it.motion.key()] = vote_on(edit after, it.motion) }
  }

  for it in entries { after.set_ballot(ids[it.motion.key()], it.member, it.ballot) }
  after
}

// Returns the register with the roll call's ballots, or as it was if there are problems.
pub fn import_roll_call(
  sheet: Sheet,
  register: Register,
  edit problems: Problems,
  edit notes: List<Note>,
) -> Register {
  claim keeps_records(register, result)
  claim identical(result.members, register.members) and identical(result.parties, register.parties)
  claim changes_only_given(sheet, register, result)
  claim if problems.is_empty() { has_every_row(sheet, result) }

  directory = directory_of(register)
  var entries = List<Entry>()
  for row in sheet.rows {
    entries.push(entry_in(sheet, row, directory, edit problems) else continue)
  }

  for id, own in entries.group_by(it => it.member) {
    find_conflicts(register, id, own, edit problems)
    note_party(register, id, own, edit notes)
  }

  if problems.is_empty() { with_entries(register, entries) } else { register }
}

// Whether each ballot is as it was, or else is one that a row gives to that member in that vote.
pub spec fn changes_only_given(sheet: Sheet, was: Register, now: Register) -> Bool {
  every id, vote in now.votes {
    every member: Int {
      ballot = vote.ballots.get(member)
      ballot == was.ballot(id, member) or any row in sheet.rows {
        gives(sheet, row, was.members, key_of_vote(now, vote), member, ballot)
      }
    }
  }
}

// Whether the register has the ballot, or the absence, that each row gives.
pub spec fn has_every_row(sheet: Sheet, register: Register) -> Bool {
  every row in sheet.rows {
    any _, vote in register.votes {
      any member: Int {
        gives(
          sheet,
          row,
          register.members,
          key_of_vote(register, vote),
          member,
          vote.ballots.get(member),
        )
      }
    }
  }
}
