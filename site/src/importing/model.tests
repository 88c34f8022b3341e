// Compares the import of a roll call with a plain model, on small parliaments that are generated.
import json
import ../rules/member { Member }
import ../rules/model { Day, PartyId, Person, parliament_of }
import ../rules/register { Register }
import ../rules/tally { Choice }
import ../testing/builders { jan }
import ../testing/imports { preview_of, problems_of }
import ./vote_change { vote_changes }

type Id = Int where 0 <= it <= 3

const ids: List<Int> = [0, 1, 2, 3]
const names: List<Text> = ["Ann", "Jo Day", "Jo Day", "Jó Day"]
const places: List<Text> = ["Hill", "Hill", "Vale", "Vale"]

// A row with the name of `who`. It's about the day's vote on record, or else a new one.
data Line { who: Id, has_place: Bool, day: Day, is_new: Bool, ballot: Choice?, party: PartyId? }

fn file_of(lines: [Line]) -> Text {
  var text = "Ballot;Party;Constituency;Member;Question;Bill;Date"
  for it in lines {
    text.add("\n{it.ballot?.name else "absent"};{["", "red", "BLUE"][it.party else 0]};")
    text.add("{if it.has_place { places[it.who] } else { "" }};{names[it.who].upper_ascii()};")
    text.add("{if it.is_new { "New" } else { "vote" }};roads bill;{jan(it.day)}")
  }

  text
}

fn named_parliament(people: [Person]) -> Register {
  var register = parliament_of(people, 1)
  for id in ids {
    register.put_member(Member {
      ..register.members[id],
      name: names[id],
      constituency: places[id],
    })
  }

  register
}

fn voter(people: [Person], line: Line) -> Int? {
  var found = ids.filter(id => (id == 0) == (line.who == 0))
  if line.has_place { found.retain(id => places[id] == places[line.who]) }
  if found.size > 1 { found.retain(id => people[id].seated <= line.day) }
  if found.size == 1 { found[0] } else { none }
}

fn lines_for(people: [Person], lines: [Line], id: Int, day: Int, is_new: Bool) -> List<Line> {
  lines.filter(it => voter(people, it) == id and it.day == day and it.is_new == is_new)
}

fn is_sound(people: [Person], lines: [Line]) -> Bool {
  lines.all(
    line => voter(people, line) is some(id)
      and lines_for(people, lines, id, line.day, line.is_new).all(it => it.ballot == line.ballot)
  )
}

test "a roll call is refused, imported and previewed as the model says" (
  people: [Person; 4],
  drawn: [Line; 12],
) {
  before = named_parliament(people)
  var lines = List<Line>()
  for line in drawn {
    is_accepted = is_sound(people, lines + [line])
    expect problems_of(before, file_of(lines + [line])).is_empty() == is_accepted
    if is_accepted { lines.push(line) }
  }

  preview = preview_of(before, file_of(lines))
  (after, changes) = (preview.outcome.after, vote_changes(preview.outcome))
  expect (after.members, after.parties, after.bills)
    == (before.members, before.parties, before.bills)
  expect after.votes.size == 6 + Set.of(lines.filter(it => it.is_new).map(it => it.day)).size
  expect json.encode(preview_of(after, file_of(lines)).outcome.after) == json.encode(after)

  for _, vote in after.votes {
    (day, is_new) = (Int(vote.day.day), vote.question == "New")
    was = ids.map(id => if is_new { none } else { people[id].ballots[day - 2] })
    now = ids.map(id => if lines_for(people, lines, id, day, is_new) is [line, ..] {
      line.ballot
    } else {
      was[id]
    })

    expect ids.map(id => vote.ballots.get(id)) == now
    expect changes.count(it => it.id == vote.id) == (if is_new or was != now { 1 } else { 0 })

    change = changes.first_where(it => it.id == vote.id) else continue
    for choice in Choice.all {
      expect change.after.count(choice) == now.count(it => it == choice)
      expect is_new or change.before?.count(choice) == was.count(it => it == choice)
    }

    counts = now.any(it => it is not none)
    expect change.absent
      == ids.count(id => counts and now[id] is none and people[id].could_vote(day))
    expect change.set_aside
      == ids.filter(id => now[id] is not none and not people[id].could_vote(day))
    expect change.ballots.map(it => (it.member, it.before, it.after))
      == ids.filter(id => not is_new and was[id] != now[id]).map(id => (id, was[id], now[id]))
  }

  for id in ids {
    others = lines.filter(
      it => voter(people, it) == id
        and it.party is some(party)
        and people[id].party(it.day) != party
    )
    noted = preview.notes.filter_map(
      it => if it.member == id and it.finding is :other_party(day, _) { day } else { none }
    )
    expect noted == others.map(it => jan(it.day)).sorted().first_items(1).list()
  }
}
