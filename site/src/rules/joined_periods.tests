import ../testing/builders { days, jan }

fn leave(first: Int, last: Int, reason: Str) -> Leave {
  Leave { period: days(first, last), reason }
}

test "terms become one unless there's a day between them" {
  expect joined_terms([days(11, 20), days(1, 10)]) == [days(1, 20)]
  expect joined_terms([days(12, 20), days(1, 10)]) == [days(1, 10), days(12, 20)]
  expect joined_terms([days(1, 20), days(2, 3), days(10, 15)]) == [days(1, 20)]
  expect joined_terms([]).is_empty()
}

test "a term that's still running takes in every later one" {
  running = Period { first: jan(5) }
  expect joined_terms([days(20, 25), running, days(1, 2)]) == [days(1, 2), running]
  expect joined_terms([days(1, 9), running]) == [Period { first: jan(1) }]
}

fn period(first: Str, last: Str) -> Period {
  Period { first: Date.parse(first) else panic("that's a date"), last: Date.parse(last) }
}

test "a leap day comes between two terms, and a term can last to the end of the calendar" {
  from_march = period("2024-03-01", "9999-12-31")
  expect joined_terms([period("2024-01-01", "2024-02-28"), from_march]).size == 2
  expect joined_terms([period("2024-01-01", "2024-02-29"), from_march, days(1, 2)])
    == [period("2024-01-01", "9999-12-31")]
}

test "leaves that overlap become one, and those that only touch stay apart" {
  expect joined_leaves([leave(5, 20, "Surgery"), leave(1, 5, "Illness"), leave(21, 22, "Rest")])
    == [leave(1, 20, "Illness; Surgery"), leave(21, 22, "Rest")]
}

test "each reason is given once, and a blank one is left out" {
  (earlier, later, both) = each(
    ("Ill", "Ill", "Ill"),
    ("", "Ill", "Ill"),
    ("Ill", " ", "Ill"),
    ("", "", ""),
    ("Illness", "Ill", "Illness; Ill"),
    ("Ill; Surgery", "Surgery; Rest", "Ill; Surgery; Rest"),
  )
  expect joined_leaves([leave(1, 9, earlier), leave(1, 5, later)]) == [leave(1, 9, both)]
}

type Start = Int where 1 <= it <= 20
type Length = Int where 0 <= it <= 5

data Span { start: Start, length: Length }

fn Span.has(self, day: Int) -> Bool { @start <= day <= @start + @length }

// The model goes a day at a time, and begins a new period unless a day continues the one before.
fn runs(spans: [Span], continues: fn(Int) -> Bool) -> List<Period> {
  var found = List<(Int, Int)>()
  for day in 1..=25 {
    if not spans.any(it => it.has(day)) { continue }
    if continues(day) { found[found.size - 1].1 = day } else { found.push((day, day)) }
  }

  found.map(((first, last)) => days(first, last))
}

test "terms match the model" (spans: [Span; 5]) {
  expect joined_terms(spans.map(it => days(it.start, it.start + it.length)))
    == runs(spans, day => spans.any(it => it.has(day - 1)))
}

test "leaves match the model, and each has the reasons of just those that it's made of" (
  spans: [Span; 5],
) {
  leaves =
    List.filled_by(5, at => leave(spans[at].start, spans[at].start + spans[at].length, "R{at}"))
  joined = joined_leaves(leaves)
  expect joined.map(it => it.period)
    == runs(spans, day => spans.any(it => it.has(day - 1) and it.has(day)))
  for whole in joined {
    parts = leaves.filter(it => it.period.overlaps(whole.period)).sorted_by(it => it.period.first)
    expect whole.reason == parts.map(it => it.reason).join("; ")
  }
}
