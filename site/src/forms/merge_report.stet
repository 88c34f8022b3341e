// Shows the member that a merge would give, or why it's refused.
import locale
import ../parts/entry_label { EntryLabel, entries_of }
import ../rules/analysis { analyze }
import ../rules/merger { Clashes, Merger }
import ../rules/share { Share }
import ../state
import ../words { fraction, party_name, percent, rank_text }

pub view MergeReport(merger: Merger) {
  live after = analyze(merger.after)

  standing = @after.standing(merger.kept) else panic("the member stays")

  <h3 role="status">"After the merge"</h3>
  <dl class="stats">
    <Stat label="Attendance" share={standing.attendance} rank={standing.attendance_rank}/>
    <Stat label="Party loyalty" share={standing.loyalty} rank={standing.loyalty_rank}/>
  </dl>
  <ul class="list">
    for at, entry in entries_of(standing.member) key at { <li><EntryLabel entry={entry}/></li> }
  </ul>
}

view Stat(label: Str, share: Share, rank: Int?) {
  <div>
    <dt>{label}</dt>
    <dd>{percent(share)}</dd>
    <dd>"{fraction(share)} votes · {rank_text(rank)}"</dd>
  </div>
}

pub view ClashReport(clashes: Clashes, kept: Int, duplicate: Int) {
  <h3 role="status">"These two can't be merged"</h3>
}
