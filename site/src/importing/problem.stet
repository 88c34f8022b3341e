// The reasons for which a spreadsheet is refused.
import ./word { key_of }

pub data Problem { message: Text, rows: List<Int> = [] }

// They go by their message's key, so an unknown voter is one problem however they're spelled.
pub type Problems { found: Map<Text, Problem> }

pub fn Problems.new() -> Problems { Problems { found: Map() } }

pub fn Problems.is_empty(self) -> Bool { @found.is_empty() }

pub fn Problems.add(edit self, rows: [Int], message: Str) {
  claim not @is_empty()

  @found.get_or_insert(key_of(message), Problem { message }).rows.extend(rows)
}

// Returns them in the order of their first rows.
pub fn Problems.listed(self) -> List<Problem> {
  @found
    .map((_, it) => Problem { message: it.message, rows: Set.of(it.rows).into_list().sorted() })
    .sorted_by(it => it.rows[0])
}
