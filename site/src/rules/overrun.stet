// A leave with no last day may have ended with its record's term, and the register can't tell. So
// in a merge, it mustn't run on into days when only the other record is in office.
import time { Date }
import ./member { Leave, Member, held_office }
import ./period { Period }

// Whose leave it is, and a day that it would wrongly cover.
pub data Overrun { member: Int, leave: Leave, day: Date }

pub spec fn runs_over(leave: Leave, own: Member, other: Member, day: Date) -> Bool {
  leave.period.last is none
    and leave.period.covers(day)
    and held_office(other, day)
    and not held_office(own, day)
}

pub spec fn has_overrun(own: Member, other: Member) -> Bool {
  any leave in own.leaves {
    any day: Date { runs_over(leave, own, other, day) }
  }
}

fn sits_alone(member: Member, other: Member, day: Date) -> Bool {
  member.is_in_office(day) and not other.is_in_office(day)
}

spec fn has_openings(days: [Date], member: Member, other: Member) -> Bool {
  (every term in member.terms { days.has(term.first) }) and every term in other.terms {
    if term.day_after() is some(next) { days.has(next) }
  }
}

// A member who sits alone has done so since one of their terms began, or one of the other's ended.
proof fn openings_suffice(member: Member, other: Member, days: [Date], from: Date, day: Date) {
  require has_openings(days, member, other) and days.has(from)
  require from <= day and sits_alone(member, other, day)
  claim any it in days { from <= it <= day and sits_alone(member, other, it) }

  if days.filter(it => it <= day).max() is some(last) {
    prove held_office(member, last) and not held_office(other, last)
  }
}

// Returns the first day, from this one on, when the member is in office and the other isn't.
fn first_day_alone(member: Member, other: Member, from: Date) -> Date? {
  claim if result is some(first) { from <= first and sits_alone(member, other, first) }
  claim every day: Date {
    if from <= day and sits_alone(member, other, day) { result is some(first) and first <= day }
  }

  days = member.terms.map(it => it.first) + other.terms.filter_map(Period.day_after) + [from]
  prove has_openings(days, member, other)
  prove every day: Date {
    if from <= day and sits_alone(member, other, day) {
      any it in days { from <= it <= day and sits_alone(member, other, it) }
    }
  } by {
    openings_suffice(member, other, days, from, day)
  }

  days.filter(day => from <= day and sits_alone(member, other, day)).min()
}

// Returns each of this record's leaves that would run over, with the first such day.
pub fn overruns(own: Member, other: Member) -> List<Overrun> {
  claim result.is_empty() == not has_overrun(own, other)
  claim every it in result {
    it.member == own.id and own.leaves.has(it.leave) and runs_over(it.leave, own, other, it.day)
  }

  claim every leave in own.leaves {
    every day: Date {
      if runs_over(leave, own, other, day) {
        any it in result { it.leave == leave and it.day <= day }
      }
    }
  }

  var found = List<Overrun>()
  for leave in own.leaves {
    if leave.period.last is none and first_day_alone(other, own, leave.period.first) is some(day) {
      found.push(Overrun { member: own.id, leave, day })
    }
  }

  found
}
