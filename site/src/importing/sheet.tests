import ../testing/imports { described }

fn sheet_of(text: Str) -> Sheet {
  var problems = Problems()
  sheet = read_sheet(text, edit problems)
  expect described(problems.listed()) == []
  sheet else panic("there were no problems")
}

fn problems_in(text: Str) -> List<Text> {
  var problems = Problems()
  _ = read_sheet(text, edit problems)
  described(problems.listed())
}

test "either separator and any line ends will do, and rows are numbered as in a spreadsheet" {
  (mark, separator, end) = (each("", "\u{feff}"), each(",", ";"), each("\n", "\r\n", "\r"))
  lines = [`" FROM "|mémber|Party`, "a|b|c", "", " | |", `d| "e,;""f" |"g`, `h"`, "|", "i|j|"]
  sheet = sheet_of(mark + lines.join(end).replace("|", separator) + each("", end))
  expect sheet.places.into_list() == [(Column.from, 0), (Column.member, 1), (Column.party, 2)]
  expect sheet.rows.map(it => "{it.number} {it.cells.join("|")}")
    == ["2 a|b|c", "5 d|e,;\"f|g{end}h", "7 i|j|"]
}

test "the headings decide the separator, however often the other is used" {
  expect sheet_of("a,b,c,d,e;Member;Party;From\n1,2,3,4,5;Lee, Ann;Red;x").ignored == ["a,b,c,d,e"]
  expect sheet_of("\n,,\na;b;c;d;e,Member,Party,From").ignored == ["a;b;c;d;e"]
}

test "the columns decide the kind, and the others are named" {
  list = sheet_of("Member,Party,From,Date,Note,Note,,\na,b,c,d,e,f,g,")
  expect list.kind == :members and list.ignored == ["Date", "Note", "Note", "unnamed column 7"]
  call = sheet_of("Member,Party,From,Date,Bill,Question,Ballot")
  expect call.kind == :roll_call and call.ignored == ["From"]
}

test "each missing or repeated column is a problem" {
  expect problems_in("Date,Member,Ballot,Party,party,PARTY") == [
    "1: The column Party is repeated.",
    "1: The column Bill is missing, and a roll call needs it.",
    "1: The column Question is missing, and a roll call needs it.",
  ]
  expect problems_in("Member,From")
    == ["1: The column Party is missing, and a list of members needs it."]
}

test "text with none of the columns is refused" {
  expect problems_in(each("", "\n\n", "Member\tParty\tFrom\na\tb\tc", "Ann,Red,2024-01-01"))
    == ["1: The first row has to name the columns, separated by commas or semicolons."]
}

test "every row that isn't CSV is a problem" {
  expect problems_in(
    "Member,Party,From\n\"a\nb\",c,d\na\"b,c,d\na,b\n\"a\"b,c,d\na,b,c,\na,b\n\"a,b,c\nd"
  )
    == [
      "3: This isn't CSV: an unquoted cell contains a quote.",
      "4 7: There should be 3 cells, one for each column, and not 2.",
      "5: This isn't CSV: there's text after a cell's closing quote.",
      "6: There should be 3 cells, one for each column, and not 4.",
      "8: This isn't CSV: a quote isn't closed.",
    ]
}

test "any cells that are written as CSV are read back" (rows: List<[Text; 3]>, has_commas: Bool) {
  var writer = csv.Writer.for_programs(if has_commas { ',' } else { ';' })
  writer.write_row(["Member", "Party", "From"])
  for row in rows { writer.write_row(row) }
  expect sheet_of(writer.take_text()).rows.map(it => it.cells)
    == rows.filter(row => row.any(cell => not cell.is_blank())).map(row => row.list())
}

test "any text gives a sheet or a problem" (text: Text, has_header: Bool) {
  var problems = Problems()
  sheet = read_sheet(if has_header { "Member,Party,From\n{text}" } else { text }, edit problems)
  expect sheet is not none or not problems.is_empty()
}
