import ../rules/member { Leave }
import ../rules/period { Period }
import ../testing/builders { in_2024 }
import ../testing/imports { described, five_members, imported }
import ./sheet { read_sheet }

// Ann Lee is member 1, and Jo Day of Hill is 4, with a leave on Mar 1 and May 1. Jo Day of Vale (5)
// is in office from Apr 1, and Kit Oak (6) has no constituency.
fn read(rows: [Text]) -> (List<Answer>, List<Text>) {
  var register = imported([five_members, "Member,Party,From\nKit Oak,,2024-01-01"])
  leaves = [3, 5].map(month => Leave {
    period: Period { first: in_2024(month, 1), last: in_2024(month, 1) },
  })

  register.put_member(Member { ..register.members[4], leaves })

  var problems = Problems()
  text = "Bill,Question,Date,Member,Constituency,Ballot\n{rows.map(it => "B,Q,{it}").join("\n")}"
  sheet = read_sheet(text, edit problems) else panic("it has the columns")
  answers =
    sheet.rows.filter_map(row => answer_in(sheet, row, directory_of(register), edit problems))
  (answers, described(problems.listed()))
}

test "each word for a ballot is read" {
  words = ["aye", "Yea", " YES ", "fór", "no", "Nay", "AGAINST", "Abstain", "absent"]
  (answers, _) = read(words.map(it => "2024-03-01,Ann Lee,,{it}"))
  expect answers.map(it => Text(it.ballot?.name else "-")).join(" ")
    == "aye aye aye aye no no no abstain -"
}

test "namesakes are told apart by constituency, and then by office, but not by leave" {
  (answers, problems) = read([
    "2024-03-01,jo  day,,aye",
    "2024-03-01,Jo Day,VALE,aye",
    "2024-05-01,Jo Day,Hill,aye",
    "2023-01-01,Ann Lee,,aye",
    "2024-05-01,Kit Oak,West,aye",
    "2024-05-01,Jo Day,,aye",
    "2023-01-01,JO DAY,,aye",
  ])
  expect answers.map(it => it.member) == [4, 5, 4, 1, 6]
  expect problems == ["7 8: Jo Day fits 2 members in the register."]
}

test "an unknown voter is listed once, whatever else is wrong with their rows" {
  (answers, problems) = read([
    "2024-03-01,Ben Ray,,aye",
    "1 March,BEN  RÁY,South,paired",
    "2024-03-01,Ann Lee,South,aye",
    ",,,",
    "1 March,Jo Day,,aye",
  ])
  expect answers.is_empty()
  expect problems == [
    "2 3: Ben Ray isn't in the register.",
    "3 6: “1 March” isn't a date such as 2024-03-01.",
    "3: “paired” isn't a ballot such as aye, no, abstain or absent.",
    "4: Ann Lee of South isn't in the register.",
    "5: Date is empty.",
    "5: Ballot is empty.",
    "5: Member is empty.",
  ]
}
