import ../testing/builders { days, jan }

const red: Int? = 1
const blue: Int? = 2

fn record(terms: [(Int, Int)], memberships: [(Int, Int?)]) -> Member {
  var member = Member { id: 0, name: "Ann", terms: terms.map(((first, last)) => days(first, last)) }
  for (day, party) in memberships {
    member.parties.add(Membership { since: jan(day), party }) catch _ { panic("that day is free") }
  }

  member
}

// It makes no difference which of the two records stays.
fn joined(a: Member, b: Member) -> List<(Int, Int?)> {
  history = if each(true, false) { joined_parties(a, b) } else { joined_parties(b, a) }
  history.memberships.map(it => (Int(it.since.day), it.party))
}

test "successive memberships of the same party become one" {
  expect joined(record([(1, 5)], [(1, red)]), record([(10, 31)], [(10, red), (20, blue)]))
    == [(1, red), (20, blue)]
}

test "a membership begins again when its record returns to office" {
  expect joined(record([(1, 5), (20, 31)], [(1, red)]), record([(10, 15)], [(10, blue)]))
    == [(1, red), (10, blue), (20, red)]
}

test "a membership that began before the other record's term is there for its own" {
  expect joined(record([(5, 9)], [(5, red)]), record([(20, 31)], [(1, blue)]))
    == [(1, blue), (5, red), (20, blue)]
}

test "an independent isn't judged against the party of a record that has left office" {
  expect joined(record([(1, 9)], [(1, red)]), record([(5, 31)], [(20, blue)]))
    == [(1, red), (10, none), (20, blue)]
}

test "a late first membership is made good by a record that's in office" {
  expect joined(record([(1, 31)], [(9, red)]), record([(1, 31)], [(1, red)])) == [(1, red)]
}

test "a first membership stays late, or independent, if the other record has none" {
  party = each(red, none)
  expect joined(record([(1, 31)], [(9, party)]), record([(1, 31)], [])) == [(9, party)]
}

test "different parties on a day when both are in office are refused" {
  other = each(blue, none)
  expect joined(record([(1, 10)], [(1, red)]), record([(10, 31)], [(10, other)])) fails PartyClash {
    day: jan(10),
  }
}

test "a membership isn't dropped to suit a record that's in office" {
  expect joined(record([(1, 10)], [(1, red)]), record([(20, 31)], [(7, blue)])) fails PartyClash {
    day: jan(7),
  }
}

type Day = Int where 1 <= it <= 12
type PartyId = Int where 1 <= it <= 2

// A record as the model has it: whether it's in office on each day, and when memberships begin.
data Diary { in_office: [Bool; 12], joins: [(Day, PartyId?)?; 2] }

fn Diary.begins(self, day: Int) -> (Day, PartyId?)? {
  @joins.filter_map(it => it).first_where(it => it.0 == day)
}

fn Diary.member(self) -> Member {
  all = List.filled_by(12, at => at + 1)
  runs = all.chunks_by(day => @in_office[day - 1]).filter(run => @in_office[run[0] - 1])
  record(
    runs.map(run => (run[0], run[run.size - 1])),
    all.filter_map(day => @begins(day)).map(it => (Int(it.0), it.1.map(id => Int(id)))),
  )
}

// Goes a day at a time. Returns the memberships up to the first clash, and its day.
fn model(diaries: [Diary; 2]) -> (List<(Int, Int?)>, Int?) {
  var current: [(Day, PartyId?)?; 2] = [none, none]
  var found = List<(Int, Int?)>()
  for day in 1..=12 {
    var said = List<Int?>(), sitting = List<Int?>()
    for at, diary in diaries {
      if diary.begins(day) is some(it) {
        current[at] = it
        said.push(it.1)
      }

      if diary.in_office[day - 1] and current[at] is some(it) { sitting.push(it.1) }
    }

    is_joining = not said.is_empty()
    if sitting.is_empty() and diaries.any(it => it.in_office[day - 1]) { sitting.push(none) }
    said.extend(sitting)
    party = said.first() else continue
    if said.any(it => it != party) { return (found, day) }
    if (if found.last() is some(it) { it.1 != party } else { is_joining }) {
      found.push((day, party))
    }
  }

  (found, none)
}

test "memberships match the model" (diaries: [Diary; 2], is_apart: Bool) {
  // Records that share many days in office nearly always clash, so half of them share none.
  var drawn = diaries
  for at in 0..12 {
    if is_apart and drawn[0].in_office[at] { drawn[1].in_office[at] = false }
  }

  (a, b) = (drawn[0].member(), drawn[1].member())
  match model(drawn) {
    (_, some(day)) => expect joined(a, b) fails PartyClash { day: jan(day) }
    (memberships, none) => expect joined(a, b) == memberships
  }
}
