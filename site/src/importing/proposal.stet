// What importing a file would do to a register.
import ../rules/import_result { ImportResult }
import ../rules/register { Register }
import ./member_list { import_members }
import ./note { Note }
import ./problem { Problem, Problems }
import ./roll_call { changes_only_given, has_every_row, import_roll_call }
import ./sheet { Kind, Sheet, read_sheet }

pub data Preview { kind: Kind, outcome: ImportResult, ignored: List<Text>, notes: List<Note> }

// A file that has problems has no register to save.
pub type Proposal = refused(List<Problem>) | ready(Preview)

// `problems` has those that were found in reading the sheet.
fn proposal_for(sheet: Sheet, register: Register, take problems: Problems) -> Proposal {
  proved require sheet.has_columns_of(sheet.kind) or not problems.is_empty()
  claim if result is :ready(preview) {
    old problems.is_empty()
      and identical(preview.outcome.before, register)
      and changes_only_given(sheet, register, preview.outcome.after)
      and match sheet.kind {
        :members => identical(preview.outcome.after.votes, register.votes)
        :roll_call => has_every_row(sheet, preview.outcome.after)
      }
  }

  var notes = List<Note>()
  after = match sheet.kind {
    :members => import_members(sheet, register, edit problems, edit notes)
    :roll_call => import_roll_call(sheet, register, edit problems, edit notes)
  }

  if not problems.is_empty() { return :refused(problems.listed()) }
  outcome = ImportResult(register, after)
  :ready(Preview { kind: sheet.kind, outcome, ignored: sheet.ignored, notes })
}

pub fn propose(text: Str, register: Register) -> Proposal {
  claim if result is :ready(preview) { identical(preview.outcome.before, register) }

  var problems = Problems()
  sheet = read_sheet(text, edit problems) else return :refused(problems.listed())
  proposal_for(sheet, register, problems)
}
