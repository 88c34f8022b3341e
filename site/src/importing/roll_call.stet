// Imports a roll call, which may hold many votes.
import ../rules/import_result { keeps_records }
import ../rules/register { Bill, Register, unused_id }
import ../rules/vote { Vote }
import ../words { member_name }
import ./answer { Answer, Motion, VoteKey, directory_of, answer_in, gives, key_of_vote }
import ./note { Note, party_in, was_in }
import ./problem { Problems }
import ./sheet { Row, Sheet }
import ./word { Word, key_of }

// Whether no two answers give one member different ballots in one vote.
spec fn agree(answers: [Answer]) -> Bool {
  every a in answers {
    every b in answers {
      a.member != b.member or a.motion.key() != b.motion.key() or a.ballot == b.ballot
    }
  }
}

// `own` has the rows that name one member.
fn find_conflicts(register: Register, id: Int, own: [Answer], edit problems: Problems) {
  claim if problems.is_empty() { old problems.is_empty() and agree(own) }

  name = member_name(register.members[id])
  by_vote = own.group_by(it => it.motion.key())
  for _, same in by_vote {
    invariant if problems.is_empty() {
      old problems.is_empty() and every key, group in by_vote {
        _rest.has(key) or every it in group { it.ballot == group[0].ballot }
      }
    }

    if same.all(it => it.ballot == same[0].ballot) { continue }
    problems.add(
      same.map(it => it.row),
      "{name} has different ballots in {same[0].motion.title()}.",
    )
  }

  prove every it in own { by_vote[it.motion.key()].has(it) }
  placed = own.filter(it => it.naming.constituency is not none)
  if placed.any(it => it.naming.constituency?.key != placed[0].naming.constituency?.key) {
    problems.add(
      placed.map(it => it.row),
      "{name} has different constituencies here, and the register doesn't say which is right.",
    )
  }
}

fn note_party(register: Register, id: Int, own: [Answer], edit notes: List<Note>) {
  others = own.filter(
    it => it.party is not none
      and not was_in(register, register.members[id], party_in(it.party), it.motion.day)
  )
  first = others.min_by(it => it.motion.day) else return
  notes.push(Note { member: id, finding: :other_party(first.motion.day, party_in(first.party)) })
}

fn check_each_member(
  register: Register,
  answers: [Answer],
  edit problems: Problems,
  edit notes: List<Note>,
) {
  claim if problems.is_empty() { old problems.is_empty() and agree(answers) }

  by_member = answers.group_by(it => it.member)
  for id, own in by_member {
    invariant if problems.is_empty() {
      old problems.is_empty()
        and every other, group in by_member { _rest.has(other) or agree(group) }
    }

    find_conflicts(register, id, own, edit problems)
    note_party(register, id, own, edit notes)
  }

  prove every it in answers { by_member[it.member].has(it) }
}

// Whether `now` is `was` with, at most, more bills and more votes that have no ballots.
spec fn only_adds_motions(was: Register, now: Register) -> Bool {
  keeps_records(was, now)
    and identical(now.members, was.members)
    and identical(now.parties, was.parties)
    and every vote: Int {
      every member: Int { now.ballot(vote, member) == was.ballot(vote, member) }
    }
}

// Returns the id of the bill that has this title, and adds the bill if there's none.
fn bill_titled(edit register: Register, title: Word) -> Int {
  claim register.bills.get(result) is some(bill) and key_of(bill.title) == title.key
  claim only_adds_motions(old register, register)

  for id, bill in register.bills {
    if key_of(bill.title) == title.key { return id }
  }

  id = unused_id(register.bills)
  register.put_bill(Bill { id, title: title.text })
  id
}

// Returns the id of the vote on this motion, and adds one with no ballots if there's none.
fn vote_on(edit register: Register, motion: Motion) -> Int {
  claim register.votes.get(result) is some(it) and motion.key().fits(register.bills, it)
  claim only_adds_motions(old register, register)

  for id, vote in register.votes {
    if vote.day == motion.day and key_of_vote(register.bills, vote) == motion.key() { return id }
  }

  bill = bill_titled(edit register, motion.bill)
  vote = Vote {
    id: unused_id(register.votes),
    bill,
    question: motion.question.text,
    day: motion.day,
  }

  register.put_vote(vote) catch _ { panic("its bill has been added") }
  vote.id
}

// Returns the id of each answer's vote, after adding those that are new.
fn add_votes(edit register: Register, answers: [Answer]) -> Map<VoteKey, Int> {
  claim only_adds_motions(old register, register)
  claim every it in answers { result.has(it.motion.key()) }
  claim every key, id in result {
    register.votes.get(id) is some(vote) and key.fits(register.bills, vote)
  }

  var ids = Map<VoteKey, Int>()
  for at, it in answers {
    invariant only_adds_motions(old register, register)
    invariant every done in answers[..at] { ids.has(done.motion.key()) }
    invariant every key, id in ids {
      register.votes.get(id) is some(vote) and key.fits(register.bills, vote)
    }

    if not ids.has(it.motion.key()) { ids[it.motion.key()] = vote_on(edit register, it.motion) }
  }

  ids
}

fn set_ballots(edit register: Register, answers: [Answer], ids: Map<VoteKey, Int>) {
  proved require every it in answers { ids.has(it.motion.key()) }
  proved require every a in answers {
    every b in answers {
      a.member != b.member or ids[a.motion.key()] != ids[b.motion.key()] or a.ballot == b.ballot
    }
  }

  claim register.differs_only_in_ballots(old register)
  claim every it in answers {
    register.ballot(ids[it.motion.key()], it.member) == it.ballot
  }

  claim every vote: Int {
    every member: Int {
      register.ballot(vote, member) == (old register).ballot(vote, member)
        or any it in answers { ids[it.motion.key()] == vote and it.member == member }
    }
  }

  for it in answers {
    register.set_ballot(ids[it.motion.key()], it.member, it.ballot)
  }
}

fn with_answers(register: Register, answers: [Answer]) -> Register {
  proved require agree(answers)
  claim keeps_records(register, result)
  claim identical(result.members, register.members) and identical(result.parties, register.parties)
  claim every it in answers {
    any _, vote in result.votes { it.is_in(result, vote) }
  }

  claim every id, vote in result.votes {
    every member: Int {
      vote.ballots.get(member) == register.ballot(id, member)
        or any it in answers { it.member == member and it.is_in(result, vote) }
    }
  }

  var after = register
  ids = add_votes(edit after, answers)
  set_ballots(edit after, answers, ids)
  after
}

fn answers_in(sheet: Sheet, register: Register, edit problems: Problems) -> List<Answer> {
  proved require sheet.has_columns_of(:roll_call) or not problems.is_empty()
  claim every it in result {
    any row in sheet.rows { it.is_from(sheet, row, register.members) }
  }

  claim if problems.is_empty() {
    old problems.is_empty() and every row in sheet.rows {
      any it in result { it.is_from(sheet, row, register.members) }
    }
  }

  directory = directory_of(register)
  var answers = List<Answer>()
  for row in sheet.rows {
    answers.push(answer_in(sheet, row, directory, edit problems) else continue)
  }

  answers
}

// Returns the register with the roll call's ballots, or as it was if there are problems.
pub fn import_roll_call(
  sheet: Sheet,
  register: Register,
  edit problems: Problems,
  edit notes: List<Note>,
) -> Register {
  proved require sheet.has_columns_of(:roll_call) or not problems.is_empty()
  claim keeps_records(register, result)
  claim identical(result.members, register.members) and identical(result.parties, register.parties)
  claim changes_only_given(sheet, register, result)
  claim if problems.is_empty() { old problems.is_empty() and has_every_row(sheet, result) }

  answers = answers_in(sheet, register, edit problems)
  check_each_member(register, answers, edit problems, edit notes)
  if problems.is_empty() { with_answers(register, answers) } else { register }
}

// Whether what the register has for this member in this vote, a ballot or none, is the row's.
spec fn follows_row(sheet: Sheet, row: Row, register: Register, vote: Vote, member: Int) -> Bool {
  any key: VoteKey {
    key.fits(register.bills, vote)
      and gives(sheet, row, register.members, key, member, vote.ballots.get(member))
  }
}

// Whether each ballot is as it was, or else is one that a row gives to that member in that vote.
pub spec fn changes_only_given(sheet: Sheet, was: Register, now: Register) -> Bool {
  every id, vote in now.votes {
    every member: Int {
      vote.ballots.get(member) == was.ballot(id, member)
        or any row in sheet.rows { follows_row(sheet, row, now, vote, member) }
    }
  }
}

pub spec fn has_every_row(sheet: Sheet, register: Register) -> Bool {
  every row in sheet.rows {
    any _, vote in register.votes {
      any member: Int { follows_row(sheet, row, register, vote, member) }
    }
  }
}
