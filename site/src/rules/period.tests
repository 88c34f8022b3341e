import ../testing/builders { days, jan }

test "a period includes both of its ends" {
  expect [9, 10, 12, 13].map(day => days(10, 12).covers(jan(day))) == [false, true, true, false]
}

expect Period { first: jan(10) }.covers(Date { year: 9999, month: 12, day: 31 })
expect Period.between(jan(10), jan(9)) is none
expect Period.between(jan(10), jan(10)) == days(10, 10)
expect days(1, 10).overlaps(days(10, 12)) and days(5, 6).overlaps(days(1, 10))
expect not days(1, 9).overlaps(days(10, 12))
