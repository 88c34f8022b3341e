// Reads one row of a roll call, which is one member's answer in one vote.
import time { Date }
import ../rules/member { Member }
import ../rules/register { Bill, Register }
import ../rules/tally { Choice }
import ../rules/vote { Vote }
import ../words { full_name }
import ./cells { date_in, needed_word, optional_word }
import ./problem { Problems }
import ./roll { Naming, Roll }
import ./sheet { Row, Sheet }
import ./word { Word, key_of }

// A vote is known by its date, and the keys of its bill and its question.
pub data VoteKey { day: Date, bill: Text, question: Text }

pub fn key_of_vote(bills: Map<Int, Bill>, vote: Vote) -> VoteKey {
  VoteKey { day: vote.day, bill: key_of(bills[vote.bill].title), question: key_of(vote.question) }
}

pub spec fn VoteKey.fits(self, bills: Map<Int, Bill>, vote: Vote) -> Bool {
  vote.day == @day
    and key_of(vote.question) == @question
    and bills.get(vote.bill) is some(bill)
    and key_of(bill.title) == @bill
}

pub table Ballot | choice: Choice? {
  aye            | :aye
  no             | :no
  abstain        | :abstain
  absent         | none
}

table ballot_called(key: Str) -> Ballot? {
  "aye" or "yea" or "yes" or "for" => :aye
  "no" or "nay" or "against"       => :no
  "abstain"                        => :abstain
  "absent"                         => :absent
  else                             => none
}

// A row's Date, Bill and Question.
pub data Motion { day: Date, bill: Word, question: Word }

pub fn Motion.key(self) -> VoteKey {
  VoteKey { day: @day, bill: @bill.key, question: @question.key }
}

pub fn Motion.title(self) -> Text { "“{@bill.text}: {@question.text}” on {@day}" }

pub data Answer {
  row: Int,
  motion: Motion,
  naming: Naming,
  member: Int,
  ballot: Choice?,
  party: Word?,
}

// Whether the row gives this member this ballot in this vote, with none for an absence.
pub spec fn gives(
  sheet: Sheet,
  row: Row,
  members: Map<Int, Member>,
  vote: VoteKey,
  member: Int,
  ballot: Choice?,
) -> Bool {
  opaque
  optional_word(sheet, row, :date) is some(date)
    and Date.parse(date.text) == vote.day
    and optional_word(sheet, row, :bill)?.key == vote.bill
    and optional_word(sheet, row, :question)?.key == vote.question
    and optional_word(sheet, row, :member) is some(name)
    and Naming { name, constituency: optional_word(sheet, row, :constituency) }.names(
      members, member, vote.day,
    )
    and optional_word(sheet, row, :ballot) is some(word)
    and ballot_called(word.key) is some(given)
    and given.choice == ballot
}

pub spec fn Answer.is_from(self, sheet: Sheet, row: Row, members: Map<Int, Member>) -> Bool {
  gives(sheet, row, members, @motion.key(), @member, @ballot)
}

pub spec fn Answer.is_in(self, register: Register, vote: Vote) -> Bool {
  @motion.key().fits(register.bills, vote) and vote.ballots.get(@member) == @ballot
}

// The register's records, by what a row would call them. Of bills and votes, it has how many there
// are wherever that's more than one.
pub data Directory {
  roll: Roll,
  repeated_titles: Map<Text, Int>,
  repeated_votes: Map<VoteKey, Int>,
}

fn repeats<K: Key + Copy>(keys: [K]) -> Map<K, Int> {
  var counts = Map<K, Int>()
  for key in keys { counts.increment(key) }
  counts.filter((_, count) => count > 1)
}

pub fn directory_of(register: Register) -> Directory {
  claim identical(result.roll.members, register.members)

  Directory {
    roll: Roll(register.members),
    repeated_titles: repeats(register.bills.map((_, bill) => key_of(bill.title))),
    repeated_votes: repeats(register.votes.map((_, vote) => key_of_vote(register.bills, vote))),
  }
}

fn motion_in(
  sheet: Sheet,
  row: Row,
  day: Date?,
  directory: Directory,
  edit problems: Problems,
) -> Motion? {
  claim if result is some(it) {
    it.day == day
      and it.bill == optional_word(sheet, row, :bill)
      and it.question == optional_word(sheet, row, :question)
  }

  claim if problems.is_empty() {
    old problems.is_empty()
      and (result is not none or day is none or not sheet.has_columns_of(:roll_call))
  }

  bill = needed_word(sheet, row, :bill, edit problems)
  question = needed_word(sheet, row, :question, edit problems)
  if bill is some(title) and directory.repeated_titles.get(title.key) is some(count) {
    problems.add([row.number], "{title.text} fits {count} bills in the register.")
  }

  motion = Motion { day: try day, bill: try bill, question: try question }
  if directory.repeated_votes.get(motion.key()) is some(count) {
    problems.add([row.number], "{motion.title()} fits {count} votes in the register.")
  }

  motion
}

fn voter_in(naming: Naming, row: Row, day: Date?, roll: Roll, edit problems: Problems) -> Int? {
  claim if result is some(id) { day is some(it) and naming.names(roll.members, id, it) }
  claim if problems.is_empty() {
    old problems.is_empty() and (result is not none or day is none)
  }

  if day is some(known) and roll.voter(naming, known) is some(id) { return id }

  count = roll.fitting(naming).size
  name = full_name(
    naming.name.text,
    if roll.has_name(naming.name) { naming.constituency?.text else "" } else { "" },
  )
  if count == 0 {
    problems.add([row.number], "{name} isn't in the register.")
  } else if day is not none {
    problems.add([row.number], "{name} fits {count} members in the register.")
  }

  none
}

fn ballot_in(sheet: Sheet, row: Row, edit problems: Problems) -> Ballot? {
  claim if result is not none {
    optional_word(sheet, row, :ballot) is some(it) and ballot_called(it.key) == result
  }

  claim if problems.is_empty() {
    old problems.is_empty() and (result is not none or not sheet.places.has(:ballot))
  }

  word = try needed_word(sheet, row, :ballot, edit problems)
  ballot = ballot_called(word.key)
  if ballot is none {
    problems.add([row.number], "“{word.text}” isn't a ballot such as aye, no, abstain or absent.")
  }

  ballot
}

// It reads every cell before it gives up, so that all of the row's problems are found.
pub fn answer_in(sheet: Sheet, row: Row, directory: Directory, edit problems: Problems) -> Answer? {
  claim if result is some(it) { it.is_from(sheet, row, directory.roll.members) }

  // No row is passed over in silence.
  claim if problems.is_empty() {
    old problems.is_empty() and (result is not none or not sheet.has_columns_of(:roll_call))
  }

  day = date_in(needed_word(sheet, row, :date, edit problems), row, edit problems)
  motion = motion_in(sheet, row, day, directory, edit problems)
  ballot = ballot_in(sheet, row, edit problems)
  name = try needed_word(sheet, row, :member, edit problems)
  naming = Naming { name, constituency: optional_word(sheet, row, :constituency) }
  member = try voter_in(naming, row, day, directory.roll, edit problems)
  party = optional_word(sheet, row, :party)
  Answer { row: row.number, motion: try motion, naming, member, ballot: (try ballot).choice, party }
}
