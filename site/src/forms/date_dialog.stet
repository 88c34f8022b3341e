// Adds, corrects or removes one of a member's dates, and shows what that would change before it's
// saved.
import ../parts/timeline { Timeline, TimelineKey }
import ../rules/analysis { Analysis, analyze }
import ../rules/date_draft { DateDraft, Proposal }
import ../state
import ./day_slider { DaySlider }
import ./fields { PartyField }
import ./form_about { form_about }
import ./form_dialog { FormDialog }
import ./impact_report { ImpactReport }

pub view DateDialog(initial: DateDraft, on.close) {
  var draft = initial
  var name: Text = state.register.members[initial.member].name
  live form = form_about(@draft.topic())

  // If nobody has the member's number, the draft's own refusal says so.
  live doubt = if state.register.members.has(initial.member) {
    @form.seen.first_doubt(state.register)
  } else {
    none
  }

  live proposal: Proposal = if @doubt is some(doubt) {
    :refused(doubt.refusal())
  } else {
    @draft.propose(state.register)
  }

  live is_ready = @proposal is :ready(_, _)

  // A reason changes no figure, so the preview mustn't be worked out again at each of its letters.
  live dates = DateDraft { ..@draft, reason: initial.reason }
  live preview: Analysis? = if @dates.propose(state.register) is :ready(_, register) {
    analyze(register)
  } else {
    none
  }

  live verb = if @draft.is_removed {
    "Remove"
  } else if initial.original is none {
    "Add"
  } else {
    "Correct"
  }

  fn save() {
    :ready(change, _) = @proposal else return
    if @form.save(change, "Saved.") { on.close() }
  }

  title = "{@verb} a {initial.kind.name}"
  remove_label = if @draft.is_removed { "Keep it" } else { "Remove…" }

  <FormDialog
    class="dates"
    label={title}
    can_save={@is_ready}
    asks_before_leaving={@draft != initial}
    save_label={if @draft.is_removed { "Remove" } else { "Save" }}
    remove_label={if initial.original is none { none } else { remove_label }}
    on.save={save()}
    on.remove={@draft.is_removed = not @draft.is_removed}
    on.close={on.close()}
  >
    <hgroup><p>{@name}</p><h2>{title}</h2></hgroup>
    <div class="body">
      <DateFields draft={edit @draft}/>
      if @doubt is none {
        <TimelinePreview
          analysis={@preview else state.analysis}
          initial={initial}
          draft={edit @draft}
        />
      }
      <div>
        if @proposal is :refused(message) {
          <p class="alert danger" role="alert">{message}</p>
        } else if @is_ready {
          <ImpactReport member={initial.member} after={@preview else state.analysis}/>
        } else {
          <p class="empty">
            if initial.kind == :membership {
              "Drag the slider, or choose a date, "
            } else {
              "Choose a date "
            }
            "to see whose figures would change. Nothing is saved until you say so."
          </p>
        }
      </div>
    </div>
  </FormDialog>
}

view DateFields(edit draft: DateDraft) {
  <fieldset class="fields" disabled={@draft.is_removed}>
    <label>"First day" <input type="date" required value={edit @draft.first}/></label>
    if @draft.kind == :membership {
      <PartyField party={edit @draft.party}/>
    } else {
      <label>"Last day, if known" <input type="date" value={edit @draft.last}/></label>
    }
    if @draft.kind == :leave {
      <label>"Reason" <input value={edit @draft.reason}/></label>
    }
  </fieldset>
}

view TimelinePreview(analysis: Analysis, initial: DateDraft, edit draft: DateDraft) {
  standing = analysis.standing(initial.member) else return

  if analysis.votes.is_empty() { return }

  <div>
    <Timeline analysis={analysis} standing={standing} has_links={false} shown_day={@draft.first}/>
    if initial.kind == :membership and not @draft.is_removed {
      <DaySlider votes={analysis.votes} original={initial.first} day={edit @draft.first}/>
    }
    <TimelineKey standing={standing}/>
  </div>
}
