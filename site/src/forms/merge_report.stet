// Shows the member that a merge would give, or why it's refused.
import fields
import locale
import time { Date }
import extra/data_table { column }
import ../parts/entry_label { EntryLabel, entries_of }
import ../parts/late_membership { LateMembershipNotice }
import ../parts/set_aside { SetAsideWarning }
import ../rules/analysis { analyze }
import ../rules/merger { Clashes, Merger }
import ../rules/overrun { Overrun }
import ../rules/share { Share }
import ../rules/vote { Vote }
import ../state
import ../words {
  dated_vote_title, fraction, member_name, party_name, percent, rank_text, result_text,
}

pub view MergeReport(merger: Merger) {
  live after = analyze(merger.after)
  live doubled = merger.doubled_votes()

  standing = @after.standing(merger.kept) else panic("the member stays")

  <h3 role="status">"After the merge"</h3>
  <SetAsideWarning analysis={@after} id={merger.kept}/>
  <LateMembershipNotice analysis={@after} id={merger.kept} is_preview={true}/>
  if not @doubled.is_empty() { <DoubledWarning merger={merger} votes={@doubled}/> }
  <dl class="stats">
    <Stat label="Attendance" share={standing.attendance} rank={standing.attendance_rank}/>
    <Stat label="Party loyalty" share={standing.loyalty} rank={standing.loyalty_rank}/>
  </dl>
  <ul class="list">
    for at, entry in entries_of(standing.member) key at { <li><EntryLabel entry={entry}/></li> }
  </ul>
  if not @doubled.is_empty() { <DoubledVotes merger={merger} votes={@doubled}/> }
}

view Stat(label: Str, share: Share, rank: Int?) {
  <div>
    <dt>{label}</dt>
    <dd>{percent(share)}</dd>
    <dd>"{fraction(share)} votes · {rank_text(rank)}"</dd>
  </div>
}

fn changes_outcome(merger: Merger, vote: Int) -> Bool {
  merger.before.votes[vote].tally().is_carried() != merger.after.votes[vote].tally().is_carried()
}

view DoubledWarning(merger: Merger, votes: [Int]) {
  turned = votes.count(id => changes_outcome(merger, id))

  <p class="alert warning">
    "Both records have the same ballot in {votes.size.with_noun("vote", "votes")}, where it would "
    "count only once. Check that they're one person."
    if turned > 0 {
      " The outcome of {turned.with_noun("vote", "votes")} would change."
    }
  </p>
}

// The votes whose outcome would change come first, so that none is hidden on a later page.
view DoubledVotes(merger: Merger, votes: [Int]) {
  live rows = votes.sorted_by(id => not changes_outcome(merger, id)).map(id => {
    (was, now) = (merger.before.votes[id], merger.after.votes[id])
    row_of(was, result_text(was.tally()), result_text(now.tally()))
  })

  label = "Votes that would lose a ballot"

  <h3>{label}</h3>
  <ComparisonTable label={label} left="Before" right="After" rows={@rows}/>
}

pub view ClashReport(clashes: Clashes, kept: Int, duplicate: Int) {
  <h3 role="status">"These two can't be merged"</h3>
  if clashes.party_day is some(day) {
    <p class="alert danger" role="alert">
      "On {locale.date(day)}, this member is {allegiance(kept, day)}, but the duplicate is "
      "{allegiance(duplicate, day)}. If they're one person, correct a term or a membership first."
    </p>
  }
  for at, overrun in clashes.overruns key at { <OverrunAlert overrun={overrun}/> }
  if not clashes.votes.is_empty() {
    <p class="alert danger" role="alert">
      "They have different ballots in {clashes.votes.size.with_noun("vote", "votes")}. If they're "
      "one person, correct the ballots first."
    </p>
    <ComparisonTable
      label="Votes with different ballots"
      left="This member"
      right="The duplicate"
      rows={clashes.votes.map(id => {
        vote = state.register.votes[id]
        row_of(vote, vote.ballots[kept].label, vote.ballots[duplicate].label)
      })}
    />
  }
}

view OverrunAlert(overrun: Overrun) {
  (member, leave) = (state.register.members[overrun.member], overrun.leave)
  reason = if leave.reason.is_blank() { "" } else { " ({leave.reason})" }

  <p class="alert danger" role="alert">
    "{member_name(member)}'s leave from {locale.date(leave.period.first)}"
    "{reason} has no last day, so it would cover {locale.date(overrun.day)}, when only the other "
    "record is in office. Give it a last day first."
  </p>
}

fn allegiance(member: Int, day: Date) -> Text {
  party = state.register.members[member].parties.party_on(day) else return "an independent"
  "in {party_name(state.register, party)}"
}

pub data ComparisonRow { id: Int, vote: Text, left: Text, right: Text }
pub ComparisonRow is fields.Fields

fn row_of(vote: Vote, left: Str, right: Str) -> ComparisonRow {
  ComparisonRow { id: vote.id, vote: dated_vote_title(state.register, vote), left, right }
}

view ComparisonTable(label: Str, left: Str, right: Str, rows: [ComparisonRow]) {
  live columns = [column("vote", "Vote"), column("left", left), column("right", right)]
  live table = data_table.table(rows, row => "{row.id}", @columns)

  <data_table.Table table={@table} label={label} class="report"/>
  if @table.page_count > 1 { <data_table.Footer table={@table} label={label}/> }
}
