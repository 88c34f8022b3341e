// Builds the fictional parliament that the page begins with. Its ballots are drawn from a fixed
// seed, so everyone sees the same ones.
import random { Rng }
import time { Date }
import ../rules/member { Leave, Member }
import ../rules/party_history { Membership }
import ../rules/period { Period }
import ../rules/register { Bill, Party, Register, unused_id }
import ../rules/tally { Choice }
import ../rules/vote { Vote }
import ./business { Sitting, measures }
import ./people { Bench, Person, people }

pub const vellmark = build() catch _ { panic("the sample is consistent") }

fn date(text: Str) -> Date { Date.parse(text) else panic("the sample's dates are valid") }

fn party_id(bench: Bench) -> Int { Int(bench) + 1 }

fn member_from(id: Int, person: Person) -> Member {
  term = Period { first: date(person.from), last: person.until.map(date) }
  var member = Member { id, name: person.name, constituency: person.constituency, terms: [term] }
  if person.leave is some((first, last, reason)) {
    member.leaves.push(Leave { period: Period { first: date(first), last: date(last) }, reason })
  }

  member.parties.add(Membership { since: term.first, party: person.bench.map(party_id) })
  for (since, bench) in person.moves {
    member.parties.add(Membership { since: date(since), party: bench.map(party_id) })
  }

  member
}

fn ballot(edit rng: Rng, leaning: u8, dissent: Int) -> Choice {
  (usual, opposite) = match leaning {
    'Y' | 'y' => (Choice.aye, Choice.no)
    'N' | 'n' => (Choice.no, Choice.aye)
    else => (Choice.abstain, Choice.no)
  }

  chance = if leaning is 'y' | 'n' { 8 + 4 * dissent } else { dissent / 2 }
  if rng.below(100) >= chance { return usual }
  if rng.below(5) == 0 { :abstain } else { opposite }
}

// Draws the ballots of one party's members, or with none, those of the independents.
fn cast_ballots(
  edit rng: Rng,
  edit vote: Vote,
  cast: [(Person, Member)],
  party: Int?,
  leaning: u8,
) {
  present = cast.filter(
    ((person, member)) => member.parties.party_on(vote.day) == party
      and member.duty_on(vote.day) == :expected
      and rng.below(100) >= person.absence
  )

  for at, (person, member) in present {
    if leaning != '=' {
      vote.ballots[member.id] = ballot(edit rng, leaning, person.dissent)
    } else if at < present.size / 2 * 2 {
      vote.ballots[member.id] = if at % 2 == 0 { :aye } else { :no }
    }
  }
}

fn build() -> Register {
  var register = Register("Assembly of Vellmark (fictional)"), rng = random.new(7)
  for bench in Bench.all {
    register.put_party(Party { id: party_id(bench), name: bench.title, color: bench.color })
  }

  var cast = List<(Person, Member)>()
  for person in people() {
    member = member_from(unused_id(register.members), person)
    register.put_member(member)
    cast.push((person, member))
  }

  for measure in measures() {
    bill = Bill { id: unused_id(register.bills), title: measure.title, summary: measure.summary }
    register.put_bill(bill)
    for sitting in measure.sittings {
      id = unused_id(register.votes)
      var vote = Vote { id, bill: bill.id, question: sitting.question, day: date(sitting.day) }
      for at, leaning in sitting.leanings.bytes {
        cast_ballots(edit rng, edit vote, cast, Bench.all.get(at).map(party_id), leaning)
      }

      register.put_vote(vote)
    }
  }

  register
}
