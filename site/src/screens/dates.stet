// The dates that decide what a member is measured on.
import icons { Icon }
import ../forms/date_dialog { DateDialog }
import ../parts/entry_label { EntryLabel, days_of, entries_of, title_of }
import ../rules/date_draft { DateDraft, Kind, draft_of }
import ../rules/member { Member }

pub view Dates(member: Member) {
  var editing: DateDraft? = none

  <section class="dates">
    <h2>"Dates on record"</h2>
    <ul class="list">
      for at, entry in entries_of(member) key at {
        <li>
          <EntryLabel entry={entry}/>
          <button
            class="small"
            aria-label="Correct {title_of(entry)}: {days_of(entry)}"
            on.click={@editing = draft_of(member.id, entry)}
          >
            "Correct"
          </button>
        </li>
      }
    </ul>
    <div class="row">
      for kind in Kind.all {
        <button
          class="ghost small"
          on.click={@editing = DateDraft {
            member: member.id,
            kind,
            party: member.parties.latest(),
          }}
        >
          <Icon name={icons.plus}/>"Add a {kind.name}"
        </button>
      }
    </div>
    if @editing is some(draft) { <DateDialog initial={draft} on.close={@editing = none}/> }
  </section>
}
