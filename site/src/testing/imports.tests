// Imports a spreadsheet with no page, to build a register or to see what would be previewed.
import ../importing/problem { Problem }
import ../importing/proposal { Preview, propose }
import ../rules/register { Register }

pub const five_members = """
  Member,Constituency,Party,From,To,Born
  Ann Lee,North,Red,2024-01-01,,1970
  Ben Roy,South,Blue,2024-04-01,,1965
  Ben Roy,South,Red,2024-01-01,2024-03-31,1965
  Émile Fox,East,red,2024-01-01,,1980
  Jo Day,Hill,Blue,2024-01-01,,1975
  Jo Day,Vale,,2024-04-01,,1990
  """

pub const two_votes = """
  \u{feff}Date;Bill;Question;Member;Constituency;Ballot
  2024-03-01;Roads;Q1;ANN LEE;;Yes
  2024-03-01;Roads;Q1;Ben Roy;;No
  2024-03-01;Roads;Q1;Emile  Fox;;Aye
  2024-03-01;Roads;Q1;Jo Day;;For
  2024-05-01;Roads;Q2;Ann Lee;;No
  2024-05-01;Roads;Q2;Ben Roy;;Aye
  2024-05-01;Roads;Q2;Jo Day;Vale;Against
  2024-05-01;Roads;Q2;Jo Day;Hill;Aye
  """.replace("\n", "\r\n")

// Puts each problem as in "3 4: Its message."
pub fn described(problems: [Problem]) -> List<Text> {
  problems.map(it => "{it.rows.map(row => "{row}").join(" ")}: {it.message}")
}

pub fn problems_of(register: Register, text: Str) -> List<Text> {
  if propose(text, register) is :refused(problems) { described(problems) } else { [] }
}

pub fn preview_of(register: Register, text: Str) -> Preview {
  match propose(text, register) {
    :ready(preview) => preview
    :refused(problems) => panic("{described(problems).join(" ")}")
  }
}

// Imports the files into an empty register, in which one vote is enough to be ranked.
pub fn imported(files: [Text]) -> Register {
  var register = Register("Test Assembly")
  register.minimum = 1
  for text in files { register = preview_of(register, text).outcome.after }
  register
}
