// The reasons for which a spreadsheet is refused.

// Each sentence is kept once, with the rows that it's true of.
pub type Problems { rows: Map<Text, List<Int>> }

pub data Problem { message: Text, rows: List<Int> }

pub fn Problems.new() -> Problems { Problems { rows: Map() } }

pub fn Problems.is_empty(self) -> Bool { @rows.is_empty() }

pub fn Problems.add(edit self, rows: [Int], message: Str) {
  claim not @is_empty()

  @rows.get_or_insert(message, []).extend(rows)
}

// Returns them in the order of their first rows.
pub fn Problems.listed(self) -> List<Problem> {
  @rows
    .map((message, rows) => Problem { message, rows: Set.of(rows).into_list().sorted() })
    .sorted_by(it => it.rows.first() else 0)
}
