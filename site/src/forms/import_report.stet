// Shows what an import would do, or why it's refused.
import fields
import locale
import extra/data_table { column }
import ../importing/note { Note }
import ../importing/problem { Problem }
import ../importing/proposal { Preview }
import ../importing/vote_change { BallotChange, VoteChange, vote_changes }
import ../rules/import_result { ImportResult }
import ../rules/register { Register }
import ../words { dated_vote_title, member_name, party_name, result_text }

fn summary(outcome: ImportResult) -> Text {
  if outcome.changes_nothing() { return "Nothing would change" }
  before = outcome.before
  after = outcome.after
  added = [
    (after.members.size - before.members.size, "member", "members"),
    (after.parties.size - before.parties.size, "party", "parties"),
    (after.bills.size - before.bills.size, "bill", "bills"),
    (after.votes.size - before.votes.size, "vote", "votes"),
  ]
    .filter(it => it.0 > 0)
    .map(((count, one, many)) => count.with_noun(one, many))
  changed = before.votes.count((id, vote) => after.votes[id] != vote)

  var parts = List<Text>()
  if not added.is_empty() { parts.push("add {added.join(" and ")}") }
  if changed > 0 {
    parts.push("change {changed.with_noun("vote", "votes")} on record")
  }

  "This would {parts.join(", and ")}"
}

pub view ImportReport(preview: Preview) {
  live changes = vote_changes(preview.outcome)

  <h3 role="status">{summary(preview.outcome)}</h3>
  if not preview.ignored.is_empty() {
    <p class="muted ignored">
      "{preview.ignored.size.with_noun("column is", "columns are")} ignored: {preview.ignored.join(", ")}."
    </p>
  }
  if not preview.notes.is_empty() {
    <Notes register={preview.outcome.after} notes={preview.notes}/>
  }
  if not @changes.is_empty() {
    <Votes register={preview.outcome.after} changes={@changes}/>
  }
}

fn note_text(register: Register, note: Note) -> Text {
  match note.finding {
    :namesake => "Is new, and has the same name as another member."
    :absent(votes) =>
      "Is new, and would be absent from {votes.with_noun("vote", "votes")} on record."
    :other_terms => "The file disagrees about their terms, which stay as they are."
    :other_parties => "The file disagrees about their parties, which stay as they are."
    :other_party(day, party) => {
      recorded = register.members[note.member].parties.party_on(day)
      theirs = party.map(it => "in {it.text}") else "as an independent"
      ours = recorded.map(id => "in {party_name(register, id)}") else "as an independent"
      "The file has them {theirs} on {locale.date(day)}, where the register has them {ours}. "
        + "A defection may have been missed."
    }
  }
}

pub data NoteRow { place: Int, member: Text, note: Text }
pub NoteRow is fields.Fields

view Notes(register: Register, notes: [Note]) {
  live columns = [column("member", "Member"), column("note", "To check")]
  live rows = List.filled_by(notes.size, place => NoteRow {
    place,
    member: member_name(register.members[notes[place].member]),
    note: note_text(register, notes[place]),
  })

  live table = data_table.table(@rows, row => "{row.place}", @columns)

  <data_table.Table table={@table} label="Members to check" class="report notes"/>
  if @table.page_count > 1 {
    <data_table.Footer table={@table} label="Members to check"/>
  }
}

fn change_text(register: Register, it: BallotChange) -> Text {
  name = member_name(register.members[it.member])
  "{name}: {it.before?.name else "absent"} → {it.after?.name else "absent"}"
}

pub data VoteChangeRow { place: Int, vote: Text, before: Text, after: Text, absent: Int }
pub VoteChangeRow is fields.Fields

view Votes(register: Register, changes: [VoteChange]) {
  live columns = [
    column("vote", "Vote"),
    column("before", "Before", cell_class: "tally"),
    column("after", "After", cell_class: "tally"),
    column("absent", "Absent"),
    column("ballots", "Ballots", sortable: false, has_data: false),
  ]
  live rows = List.filled_by(changes.size, place => {
    change = changes[place]
    vote = register.votes[change.id]
    VoteChangeRow {
      place,
      vote: dated_vote_title(register, vote),
      before: change.before.map(result_text) else "Not on record",
      after: result_text(change.after),
      absent: change.absent,
    }
  })

  live table = data_table.table(@rows, row => "{row.place}", @columns)

  <data_table.Table table={@table} label="Votes" class="report votes">
    view cell(row, field) {
      if field != "ballots" {
        "{@table.cell_text(row, field)}"
      } else if changes.get(row.place) is some(change) {
        <div>
          <Lines summary="changed" lines={change.ballots.map(it => change_text(register, it))}/>
          <Lines
            summary="set aside"
            lines={change.set_aside.map(id => "{member_name(register.members[id])}: set aside")}
          />
        </div>
      }
    }
  </data_table.Table>
  if @table.page_count > 1 { <data_table.Footer table={@table} label="Votes"/> }
}

view Lines(summary: Str, lines: [Text]) {
  <Folded count={lines.size} summary="{lines.size} ballots {summary}">
    for at, line in lines key at { <div>{line}</div> }
  </Folded>
}

// `place` is the problem's place in the list.
pub data ProblemRow { place: Int, message: Text }
pub ProblemRow is fields.Fields

pub view ProblemList(problems: [Problem]) {
  live columns = [
    column("message", "Problem", sortable: false),
    column("rows", "Where", sortable: false, has_data: false),
  ]
  live rows =
    List.filled_by(problems.size, place => ProblemRow { place, message: problems[place].message })
  live table = data_table.table(@rows, row => "{row.place}", @columns)

  <p class="alert danger" role="alert">
    "This file has {problems.size.with_noun("problem", "problems")}, so none of it can be imported."
  </p>
  <data_table.Table table={@table} label="Problems" class="report problems">
    view cell(row, field) {
      if field == "message" {
        {row.message}
      } else if problems.get(row.place) is some(problem) {
        <RowNumbers rows={problem.rows}/>
      }
    }
  </data_table.Table>
  if @table.page_count > 1 { <data_table.Footer table={@table} label="Problems"/> }
}

view RowNumbers(rows: [Int]) {
  <Folded count={rows.size} summary="{rows.size.with_commas()} rows, from row {rows[0]}">
    if rows.size == 1 {
      "Row {rows[0]}"
    } else {
      "Rows {rows[..rows.size - 1].map(it => "{it}").join(", ")} and {rows[rows.size - 1]}"
    }
  </Folded>
}

// A list of more than a dozen things is drawn only once it's opened.
view Folded(count: Int, summary: Str, children: view()) {
  var was_opened = false

  if count <= 12 {
    children()
  } else {
    <details>
      <summary on.click={@was_opened = true}>{summary}</summary>
      if @was_opened { <div class="unfolded">children()</div> }
    </details>
  }
}
