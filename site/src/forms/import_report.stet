// Shows what an import would do, or why it's refused.
import fields
import extra/data_table { column }
import ../importing/problem { Problem }
import ../importing/proposal { Preview }
import ../rules/import_result { ImportResult }

fn summary(outcome: ImportResult) -> Text {
  if outcome.changes_nothing() { return "Nothing would change" }
  before = outcome.before
  after = outcome.after
  added = [
    (after.members.size - before.members.size, "member", "members"),
    (after.parties.size - before.parties.size, "party", "parties"),
    (after.bills.size - before.bills.size, "bill", "bills"),
    (after.votes.size - before.votes.size, "vote", "votes"),
  ]
    .filter(it => it.0 > 0)
    .map(((count, one, many)) => count.with_noun(one, many))
  changed = before.votes.count((id, vote) => after.votes[id] != vote)

  var parts = List<Text>()
  if not added.is_empty() { parts.push("add {added.join(" and ")}") }
  if changed > 0 {
    parts.push("change {changed.with_noun("vote", "votes")} on record")
  }

  "This would {parts.join(", and ")}"
}

pub view ImportReport(preview: Preview) {
  <h3 role="status">{summary(preview.outcome)}</h3>
  if not preview.ignored.is_empty() {
    <p class="muted ignored">
      "{preview.ignored.size.with_noun("column is", "columns are")} ignored: {preview.ignored.join(", ")}."
    </p>
  }
}

// `place` is the problem's place in the list.
pub data ProblemRow { place: Int, message: Text }
pub ProblemRow is fields.Fields

pub view ProblemList(problems: [Problem]) {
  live columns = [
    column("message", "Problem", sortable: false),
    column("rows", "Where", sortable: false, has_data: false),
  ]
  live rows =
    List.filled_by(problems.size, place => ProblemRow { place, message: problems[place].message })
  live table = data_table.table(@rows, row => "{row.place}", @columns)

  <p class="alert danger" role="alert">
    "This file has {problems.size.with_noun("problem", "problems")}, so none of it can be imported."
  </p>
  <data_table.Table table={@table} label="Problems" class="report problems">
    view cell(row, field) {
      if field == "message" {
        {row.message}
      } else if problems.get(row.place) is some(problem) {
        <RowNumbers rows={problem.rows}/>
      }
    }
  </data_table.Table>
  if @table.page_count > 1 { <data_table.Footer table={@table} label="Problems"/> }
}

view RowNumbers(rows: [Int]) {
  <Folded count={rows.size} summary="{rows.size.with_commas()} rows, from row {rows[0]}">
    if rows.size == 1 {
      "Row {rows[0]}"
    } else {
      "Rows {rows[..rows.size - 1].map(it => "{it}").join(", ")} and {rows[rows.size - 1]}"
    }
  </Folded>
}

// A list of more than a dozen things is drawn only once it's opened.
view Folded(count: Int, summary: Str, children: view()) {
  var was_opened = false

  if count <= 12 {
    children()
  } else {
    <details>
      <summary on.click={@was_opened = true}>{summary}</summary>
      if @was_opened { <div class="unfolded">children()</div> }
    </details>
  }
}
