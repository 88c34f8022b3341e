fn share(part: Size, whole: Size) -> Share { Share { part, whole } }

expect share(2, 3).permille() == 667 and share(1, 3).permille() == 333
expect share(9999, 10_000).permille() == 999 and share(1, 10_000).permille() == 1
expect share(0, 0).permille() is none

test "equal shares have the same place, and the unranked take none" {
  all = [share(9, 10), share(2, 2), share(18, 20), share(10, 10), share(5, 10)]
  expect all.map(it => rank(it, all, 10) else 0) == [2, 0, 2, 1, 4]
}

test "shares that round alike are still told apart" {
  all = [share(999, 1000), share(1000, 1001)]
  expect all.map(it => rank(it, all, 1) else 0) == [2, 1]
}
