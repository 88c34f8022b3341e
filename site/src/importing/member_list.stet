// Imports a list of members, in which each row is a spell in office with one party.
import time { Date }
import ../rules/import_result { keeps_records }
import ../rules/member { Member }
import ../rules/party_history { Membership }
import ../rules/period { Period }
import ../rules/register { Party, Register, unused_id }
import ../words { full_name, member_name }
import ./cells { date_in, needed_word, optional_word }
import ./note { Note, party_in, was_in }
import ./problem { Problems }
import ./sheet { Row, Sheet }
import ./word { Word, key_of }

data Spell { row: Int, period: Period, party: Word? }

// `spells` is in order of date, and leaves out any row whose dates are a problem.
data Person { name: Word, constituency: Word?, rows: List<Int> = [], spells: List<Spell> = [] }

// People go by the keys of their name and constituency. Parties go by theirs, as first spelled.
data MemberList { people: Map<(Text, Text), Person> = Map(), parties: Map<Text, Word> = Map() }

fn period_in(sheet: Sheet, row: Row, edit problems: Problems) -> Period? {
  to = optional_word(sheet, row, :to)
  first = date_in(needed_word(sheet, row, :from, edit problems), row, edit problems)
  last = date_in(to, row, edit problems)
  if to is not none and last is none { return none }
  period = Period.between(try first, last)
  if period is none {
    problems.add([row.number], "The spell ends before it begins.")
  }

  period
}

// Spells that overlap, even by way of a third, are one problem.
fn find_overlaps(person: Person, edit problems: Problems) {
  var runs = List<List<Spell>>()
  for spell in person.spells {
    if edit runs.last() is some(run) and run.any(it => it.period.overlaps(spell.period)) {
      run.push(spell)
    } else {
      runs.push([spell])
    }
  }

  for run in runs {
    if run.size > 1 {
      problems.add(
        run.map(it => it.row),
        "The spells of {full_name(person.name.text, person.constituency?.text else "")} overlap on {run[1].period.first}.",
      )
    }
  }
}

fn read_list(sheet: Sheet, register: Register, edit problems: Problems) -> MemberList {
  known_parties = register.parties.values().group_by(party => key_of(party.name))
  var list = MemberList {}
  for row in sheet.rows {
    party = party_in(optional_word(sheet, row, :party))
    if party is some(word) {
      if not list.parties.has(word.key) { list.parties[word.key] = word }
      if known_parties.get(word.key) is some(fits) and fits.size > 1 {
        problems.add(
          [row.number],
          "{list.parties[word.key].text} fits {fits.size} parties in the register.",
        )
      }
    }

    period = period_in(sheet, row, edit problems)
    name = needed_word(sheet, row, :member, edit problems) else continue
    constituency = optional_word(sheet, row, :constituency)
    edit person = list.people.get_or_insert((name.key, constituency?.key else ""), Person {
      name,
      constituency,
    })

    person.rows.push(row.number)
    person.spells.push(Spell { row: row.number, period: period else continue, party })
  }

  for _, edit person in list.people {
    person.spells.sort_by(it => it.period.first)
    find_overlaps(person, edit problems)
  }

  list
}

// Returns the id of the party that has this name, and adds the party if there's none.
fn party_named(edit register: Register, name: Word) -> Int {
  claim keeps_records(old register, register) and identical(register.votes, old register.votes)

  for id, party in register.parties {
    if key_of(party.name) == name.key { return id }
  }

  id = unused_id(register.parties)
  register.put_party(Party { id, name: name.text, color: register.unused_color() })
  id
}

fn add_spell(edit member: Member, period: Period, party: Int?) {
  if edit member.terms.last() is some(term) and term.day_after() == period.first {
    term = Period { first: term.first, last: period.last }
  } else {
    member.terms.push(period)
  }

  if member.parties.memberships.is_empty() or member.parties.latest() != party {
    member.parties.add(Membership { since: period.first, party }) catch _ {
      panic("no spells overlap")
    }
  }
}

fn add_member(edit register: Register, person: Person, spellings: Map<Text, Word>) {
  claim keeps_records(old register, register) and identical(register.votes, old register.votes)

  var member = Member {
    id: unused_id(register.members),
    name: person.name.text,
    constituency: person.constituency?.text else "",
  }

  for spell in person.spells {
    party = if spell.party is some(word) {
      party_named(edit register, spellings[word.key])
    } else {
      none
    }

    add_spell(edit member, spell.period, party)
  }

  register.put_member(member) catch _ { panic("their parties have been added") }
}

// Nothing changes between the days on which a spell, a term or a membership begins or has ended,
// so only those are compared.
fn note_disagreements(register: Register, member: Member, spells: [Spell], edit notes: List<Note>) {
  periods = member.terms + spells.map(it => it.period)
  days: List<Date> = periods.map(it => it.first)
    + periods.filter_map(Period.day_after)
    + member.parties.memberships.map(it => it.since)
  if days.any(day => spells.any(it => it.period.covers(day)) != member.is_in_office(day)) {
    notes.push(Note { member: member.id, finding: :other_terms })
  }

  if days.any(
    day => spells.any(it => it.period.covers(day) and not was_in(register, member, it.party, day))
  ) {
    notes.push(Note { member: member.id, finding: :other_parties })
  }
}

fn note_newcomers(before: Register, after: Register, edit notes: List<Note>) {
  by_name = after.members.values().group_by(it => key_of(it.name))
  for id, member in after.members {
    if before.members.has(id) { continue }
    if by_name[key_of(member.name)].size > 1 { notes.push(Note { member: id, finding: :namesake }) }
    missed = after.votes.count((_, vote) => vote.is_missed_by(member))
    if missed > 0 { notes.push(Note { member: id, finding: :absent(missed) }) }
  }
}

// Returns the register with the list's new members, or as it was if there are problems.
pub fn import_members(
  sheet: Sheet,
  register: Register,
  edit problems: Problems,
  edit notes: List<Note>,
) -> Register {
  claim keeps_records(register, result) and identical(result.votes, register.votes)
  claim if problems.is_empty() { old problems.is_empty() }

  list = read_list(sheet, register, edit problems)
  known = register.members.values().group_by(it => (key_of(it.name), key_of(it.constituency)))
  for who, person in list.people {
    fits = known.get(who) else continue
    if fits.size > 1 {
      problems.add(person.rows, "{member_name(fits[0])} fits {fits.size} members in the register.")
    } else {
      note_disagreements(register, fits[0], person.spells, edit notes)
    }
  }

  var after = register
  if not problems.is_empty() { return after }
  for who, person in list.people {
    if not known.has(who) { add_member(edit after, person, list.parties) }
  }

  note_newcomers(register, after, edit notes)
  after
}
