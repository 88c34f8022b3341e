// What importing a file would do to a register.
import ../rules/import_result { ImportResult }
import ../rules/register { Register }
import ./member_list { import_members }
import ./note { Note }
import ./problem { Problem, Problems }
import ./roll_call { import_roll_call }
import ./sheet { Kind, read_sheet }

pub data Preview { kind: Kind, outcome: ImportResult, ignored: List<Text>, notes: List<Note> }

// A file that has problems has no register to save.
pub type Proposal = refused(List<Problem>) | ready(Preview)

pub fn propose(text: Str, register: Register) -> Proposal {
  claim if result is :ready(preview) { identical(preview.outcome.before, register) }

  var problems = Problems(), notes = List<Note>()
  sheet = read_sheet(text, edit problems) else return :refused(problems.listed())
  after = match sheet.kind {
    :members => import_members(sheet, register, edit problems, edit notes)
    :roll_call => import_roll_call(sheet, register, edit problems, edit notes)
  }

  if not problems.is_empty() { return :refused(problems.listed()) }
  outcome = ImportResult(register, after)
  :ready(Preview { kind: sheet.kind, outcome, ignored: sheet.ignored, notes })
}
