import ../testing/builders { days, jan, member_of }

fn record(terms: [Period], leaves: [Period] = []) -> Member {
  Member { ..member_of(0, 1), terms, leaves: leaves.map(period => Leave { period }) }
}

fn first_days(own: Member, other: Member) -> List<Date> { overruns(own, other).map(it => it.day) }

const endless = Period { first: jan(5) }

test "a leave runs over from the first day on which only the other record is in office" {
  expect first_days(record([days(1, 9)], [endless]), record([days(20, 31)])) == [jan(20)]
  expect first_days(record([days(1, 9)], [endless]), record([days(1, 10)])) == [jan(10)]
  expect first_days(record([days(8, 31)], [endless]), record([days(1, 5)])) == [jan(5)]
  expect first_days(record([days(12, 31), days(1, 10)], [endless]), record([days(1, 31)]))
    == [jan(11)]
}

test "a leave doesn't run over if it has a last day, or its record sits whenever the other does" {
  expect first_days(record([days(1, 9)], [days(5, 31)]), record([days(20, 31)])).is_empty()
  expect first_days(record([days(8, 31)], [endless]), record([days(1, 4)])).is_empty()
  expect first_days(record([days(1, 9), days(10, 31)], [endless]), record([days(1, 31)])).is_empty()
  expect first_days(record([], [endless]), record([])).is_empty()
}
