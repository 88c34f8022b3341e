import ../testing/builders { days, jan }

test "a member is expected during any of their terms, unless they're on leave" {
  member = Member {
    id: 1,
    name: "Ada",
    terms: [days(20, 25), days(5, 10)],
    leaves: [Leave { period: days(8, 15) }],
  }

  expect [5, 7, 20, 25].all(day => member.duty_on(jan(day)) == :expected)
  expect [8, 10].all(day => member.duty_on(jan(day)) == :on_leave)
  expect [4, 11, 19, 26].all(day => member.duty_on(jan(day)) == :out_of_office)
}
