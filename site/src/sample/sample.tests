import ../rules/analysis { analyze }
import ../rules/vote { Verdict }

test "the sample shows every verdict, and has a member who's too new to rank" {
  standings = analyze(vellmark).standings
  for verdict in Verdict.all {
    expect standings.any(it => it.marks.any(mark => mark.verdict == verdict))
  }

  expect standings.filter(it => it.attendance_rank is none).map(it => it.member.name)
    == ["Juno Farrow"]
}

test "no bill goes on after losing its second reading" {
  for _, vote in vellmark.votes {
    if vote.question == "Second reading" { expect vote.tally().is_carried() }
  }
}
