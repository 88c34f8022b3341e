// Adds, corrects or removes one of a member's dates, and shows what that would change before it's
// saved.
import ../parts/timeline { Timeline, TimelineKey }
import ../rules/analysis { Analysis, analyze }
import ../rules/date_draft { DateDraft, Kind }
import ../state
import ./day_slider { DaySlider }
import ./fields { PartyField }
import ./form_about { form_about }
import ./form_dialog { FormDialog }
import ./impact_report { ImpactReport }

pub view DateDialog(initial: DateDraft, on.close) {
  var draft = initial
  var name: Text = state.register.members[initial.member].name
  live form = form_about(@draft.topic())
  live proposal = @draft.propose_as_seen(state.register, @form.seen)

  // These are two steps so that the slow one is skipped while only a leave's reason changes.
  live previewed = @proposal.previewed()
  live preview: Analysis? = @previewed.map(analyze)

  live verb = if @draft.is_removed {
    "Remove"
  } else if initial.original is none {
    "Add"
  } else {
    "Correct"
  }

  fn save() {
    :ready(change, _) = @proposal else return
    if @form.save(change, "Saved.") { on.close() }
  }

  analysis = @preview else state.analysis
  title = "{@verb} a {initial.kind.name}"
  remove_label = if @draft.is_removed { "Keep it" } else { "Remove…" }

  <FormDialog
    class="dates"
    label={title}
    can_save={@proposal is :ready(_, _)}
    asks_before_leaving={@draft != initial}
    save_label={if @draft.is_removed { "Remove" } else { "Save" }}
    remove_label={if initial.original is none { none } else { remove_label }}
    on.save={save()}
    on.remove={@draft.is_removed = not @draft.is_removed}
    on.close={on.close()}
  >
    <hgroup><p>{@name}</p><h2>{title}</h2></hgroup>
    <div class="body">
      <DateFields draft={edit @draft}/>
      if @proposal is not :overtaken(_) {
        <TimelinePreview analysis={analysis} initial={initial} draft={edit @draft}/>
      }
      <div>
        match @proposal {
          :overtaken(why) | :refused(why) => <p class="alert danger" role="alert">{why}</p>
          :ready(_, _) => <ImpactReport member={initial.member} after={analysis}/>
          :unfinished => <Prompt kind={initial.kind}/>
        }
      </div>
    </div>
  </FormDialog>
}

view Prompt(kind: Kind) {
  <p class="empty">
    if kind == :membership { "Drag the slider, or choose a date, " } else { "Choose a date " }
    "to see whose figures would change. Nothing is saved until you say so."
  </p>
}

view DateFields(edit draft: DateDraft) {
  <fieldset class="fields" disabled={@draft.is_removed}>
    <label>"First day" <input type="date" required value={edit @draft.first}/></label>
    if @draft.kind == :membership {
      <PartyField party={edit @draft.party}/>
    } else {
      <label>"Last day, if known" <input type="date" value={edit @draft.last}/></label>
    }
    if @draft.kind == :leave {
      <label>"Reason" <input value={edit @draft.reason}/></label>
    }
  </fieldset>
}

view TimelinePreview(analysis: Analysis, initial: DateDraft, edit draft: DateDraft) {
  standing = analysis.standing(initial.member) else return

  if analysis.votes.is_empty() { return }

  <div>
    <Timeline analysis={analysis} standing={standing} has_links={false} shown_day={@draft.first}/>
    if initial.kind == :membership and not @draft.is_removed {
      <DaySlider votes={analysis.votes} original={initial.first} day={edit @draft.first}/>
    }
    <TimelineKey standing={standing}/>
  </div>
}
