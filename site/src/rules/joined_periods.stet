// Joins the terms, and the leaves, of one person's two records.
import time { Date }
import ./member { Leave }
import ./period { Period }

// Returns the period from the start of `earlier` until both have ended.
fn extended(earlier: Period, later: Period) -> Period {
  if earlier.last is some(end) and later.last is some(other_end) {
    Period { first: earlier.first, last: if end < other_end { other_end } else { end } }
  } else {
    Period { first: earlier.first }
  }
}

spec fn any_covers(periods: [Period], day: Date) -> Bool {
  any it in periods { it.covers(day) }
}

pub spec fn is_away(leaves: [Leave], day: Date) -> Bool {
  any it in leaves { it.period.covers(day) }
}

// Terms that overlap, or have no day between them, become one.
pub fn joined_terms(terms: [Period]) -> List<Period> {
  claim every day: Date { any_covers(result, day) == any_covers(terms, day) }
  claim result.sorted((a, b) => a.day_after() is some(gap) and gap < b.first)

  sorted = terms.sorted_by(it => it.first)
  var joined = List<Period>()
  for at, term in sorted {
    invariant every day: Date { any_covers(joined, day) == any_covers(sorted[..at], day) }
    invariant joined.sorted((a, b) => a.day_after() is some(gap) and gap < b.first)
    invariant every it in joined {
      every later in sorted[at..] { it.first <= later.first }
    }

    if edit joined.last() is some(run)
        and (run.covers(term.first) or run.day_after() == term.first) {
      run = extended(run, term)
    } else {
      joined.push(term)
    }
  }

  joined
}

// A reason that's blank, or has already been given, is left out.
fn both_reasons(earlier: Str, later: Str) -> Text {
  if earlier.is_blank() { return later }
  var reasons: Text = earlier
  for reason in later.split_text("; ") {
    if not reason.is_blank() and not earlier.split_text("; ").list().has(reason) {
      reasons.add("; {reason}")
    }
  }

  reasons
}

// Leaves that overlap become one, with both reasons. Those that only touch stay apart.
pub fn joined_leaves(leaves: [Leave]) -> List<Leave> {
  claim every day: Date { is_away(result, day) == is_away(leaves, day) }
  claim result.sorted((a, b) => a.period.last is some(end) and end < b.period.first)

  sorted = leaves.sorted_by(it => it.period.first)
  var joined = List<Leave>()
  for at, leave in sorted {
    invariant every day: Date { is_away(joined, day) == is_away(sorted[..at], day) }
    invariant joined.sorted((a, b) => a.period.last is some(end) and end < b.period.first)
    invariant every it in joined {
      every later in sorted[at..] { it.period.first <= later.period.first }
    }

    if edit joined.last() is some(run) and run.period.covers(leave.period.first) {
      run = Leave {
        period: extended(run.period, leave.period),
        reason: both_reasons(run.reason, leave.reason),
      }
    } else {
      joined.push(leave)
    }
  }

  joined
}
