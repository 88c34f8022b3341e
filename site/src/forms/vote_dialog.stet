// Records a vote, or corrects one. A whole party can be marked at once, and then its exceptions.
import router
import widgets/dialog
import ../parts/labels { PartyLabel, party_class }
import ../rules/division { Bench, Division, division_of }
import ../rules/seen/stray_ballots { Stray, stray_ballots }
import ../rules/tally { Choice }
import ../rules/vote_draft { VoteDraft }
import ../state
import ../words { outcome, party_name, position_text, tally_text }
import ./form_about { form_about }
import ./record_dialog { RecordDialog }

const ballots: List<Choice?> = [Choice.aye, Choice.no, Choice.abstain, none]

fn label_of(ballot: Choice?) -> Str {
  if ballot is some(choice) { choice.label } else { "Absent" }
}

// A stray ballot mustn't be drawn on the row of whoever has its member's number now.
fn without(take draft: VoteDraft, strays: [Stray]) -> VoteDraft {
  for stray in strays { _ = draft.entered.swap_remove(stray.member) }
  draft
}

pub view VoteDialog(initial: VoteDraft, on.close) {
  var draft = initial
  live form = form_about(:vote_draft(@draft))
  live strays = stray_ballots(@form.seen, @draft, state.register)
  live vote = without(@draft, @strays).vote(state.register)

  fn save() {
    if not @form.save(:enter_vote(@draft), "Saved the vote.") { return }
    on.close()

    // A new vote gets its number as it's saved, since another tab may have just taken the next.
    // `changed` claims that it's then the last, and no other tab is heard until this handler ends.
    if initial.id is none and state.register.votes.keys().last() is some(added) {
      router.push("/votes/{added}")
    }
  }

  fn remove() {
    id = initial.id else return
    if @form.save(:remove_vote(id), "Removed the vote.") { router.replace("/votes") }
  }

  action cancel() {
    skip if running

    if @draft.entered.size == 0
        or await dialog.confirm(
          "Discard the ballots that you entered?",
          accept: "Discard",
          decline: "Keep editing",
          is_destructive: true,
        ) {
      await on.close()
    }
  }

  <RecordDialog
    class="vote"
    noun="vote"
    is_new={initial.id is none}
    is_long={true}
    has_entries={@draft.entered.size > 0}
    can_save={@vote is not none and not @draft.question.is_blank()}
    on.save={save()}
    on.remove={remove()}
    on.close={cancel()}
  >
    <div class="fields">
      <label>
        "Question" <input required placeholder="Second reading" value={edit @draft.question}/>
      </label>
      <label>
        "Bill"
        <select value={edit @draft.bill}>
          for id, bill in state.register.bills key id { <option value="{id}">{bill.title}</option> }
        </select>
      </label>
      <label>"Date" <input type="date" required value={edit @draft.day}/></label>
    </div>
    for stray in @strays {
      <p class="alert danger" role="alert">
        "{stray.doubt.reason()} "
        <button
          type="button"
          class="link"
          aria-label="Discard the ballot entered for {stray.name}"
          on.click={_ = @draft.entered.swap_remove(stray.member)}
        >
          "Discard the ballot"
        </button>
      </p>
    }
    if @vote is some(entered) {
      <BallotSheet division={division_of(entered, state.register)} entered={edit @draft.entered}/>
    } else {
      <p class="empty">"Choose a date, to see who could attend."</p>
    }
  </RecordDialog>
}

view BallotSheet(division: Division, edit entered: Map<Int, Choice?>) {
  <p role="status" class="total">
    <b>{outcome(division.tally)}</b>": {tally_text(division.tally)}"
  </p>
  if division.benches.is_empty() { <p class="empty">"Nobody was in office on this day."</p> }
  <div class="benches">
    for at, bench in division.benches key at {
      <BenchBallots bench={bench} has_ballots={division.tally.total() > 0} entered={edit @entered}/>
    }
  </div>
  for voter in division.set_aside {
    <p class="alert warning">
      "{voter.name} couldn't attend on this day, so their ballot is set aside. "
      <button type="button" class="link" on.click={@entered[voter.id] = none}>
        "Delete {voter.name}'s ballot"
      </button>
    </p>
  }
}

// Until the vote has a ballot, nobody is shown as absent unless they've been marked so here.
view BenchBallots(bench: Bench, has_ballots: Bool, edit entered: Map<Int, Choice?>) {
  fn mark_all(ballot: Choice?) {
    for voter in bench.voters {
      if voter.mark.was_expected() { @entered[voter.id] = ballot }
    }
  }

  <div class="bench {party_class(bench.party)}">
    <div class="line heading">
      <b><PartyLabel party={bench.party}/></b>
      if bench.party is not none { <small class="muted">{position_text(bench.tally)}</small> }
    </div>
    <div class="line">
      <span class="muted">"Everyone"</span>
      <Choices who="All {party_name(state.register, bench.party)}" on.pick={mark_all(value)}/>
    </div>
    for voter in bench.voters {
      <div class="line">
        <span>{voter.name}</span>
        if voter.mark.was_expected() {
          is_known = has_ballots or @entered.has(voter.id)
          <Choices
            who={voter.name}
            chosen={if is_known { label_of(voter.mark.seat.ballot) } else { "" }}
            on.pick={@entered[voter.id] = value}
          />
        } else {
          <small class="muted">{voter.mark.verdict.label}</small>
        }
      </div>
    }
  </div>
}

view Choices(who: Str, chosen: Str = "", on.pick: Choice?) {
  <div class="choices" role="group" aria-label={who}>
    for at, ballot in ballots key at {
      <button
        type="button"
        class="plain"
        aria-label="{who}: {label_of(ballot)}"
        aria-pressed={label_of(ballot) == chosen}
        class.absent={ballot is none}
        on.click={on.pick(ballot)}
      >
        {label_of(ballot)}
      </button>
    }
  </div>
}
