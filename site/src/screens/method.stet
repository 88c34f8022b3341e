// How the figures are counted, and the register's settings and files.
import browser
import icons { Icon }
import json
import storage
import uploads
import widgets/dialog
import ../forms/import_dialog { ImportButton }
import ../layout { Layout }
import ../register_file { read_register }
import ../rules/heading { Heading, heading_of }
import ../rules/register { Minimum, Register }
import ../sample/sample { vellmark }
import ../spreadsheet { figures_csv }
import ../state
import ../unreadable

pub view Method() at "/method" in Layout {
  <title>"Method and data · Voting Record"</title>
  <header><h1>"Method and data"</h1></header>
  <div class="columns">
    <Rules minimum={state.register.minimum}/>
    <div class="side">
      <Settings register={state.register}/>
      <DataFiles/>
    </div>
  </div>
}

view Rules(minimum: Minimum) {
  <section class="wide rules">
    <h2>"How we count"</h2>
    <h3>"Only the votes that a member could attend"</h3>
    <p>
      "A vote counts if it fell within one of the member's terms and outside all of their leaves, "
      "first and last days included. Abstaining is attending. A ballot that's on record for any "
      "other day is set aside, and pointed out."
    </p>
    <h3>"The result is parliament's"</h3>
    <p>
      "A vote's result counts every ballot on record, so correcting a member's dates never changes "
      "it. A ballot that's set aside counts for nothing else: not in a party's count or position, "
      "nor in anyone's figures."
    </p>
    <h3>"No ballots, no absences"</h3>
    <p>
      "Until a vote has a ballot on record, it counts in no figure, not even the simple table, and "
      "nobody is absent from it. A vote whose ballots are all set aside does count."
    </p>
    <h3>"The party of the day"</h3>
    <p>
      "A membership runs from its first day until the next one begins. A member who changes party "
      "is counted in the new one, and judged against it, from that day on. Before their first "
      "membership, a member counts as an independent. If that membership is in a party, and they "
      "could attend votes before it begins, their page says so."
    </p>
    <h3>"No position, no rebellion"</h3>
    <p>
      "A party's position is the choice made by more than half of its members who voted. If it split "
      "evenly, or no choice had a majority, nobody is loyal or a rebel on that vote. Otherwise any "
      "other ballot is a rebellion, even an abstention. An absence never is, and independents have "
      "no party to rebel against."
    </p>
    <h3>"Too few votes, no rank"</h3>
    <p>
      "It takes {minimum.with_noun("counted vote", "counted votes")} to be ranked for attendance, "
      "and as many to be ranked for loyalty. Equal records share a rank, and are listed by name, "
      "ignoring capitals and accents."
    </p>
    <h3>"Companions"</h3>
    <p>
      "Two members agree when they cast the same ballot. Only the votes in which both took part "
      "count, and it takes {minimum} of those to be listed."
    </p>
  </section>
}

view Settings(register: Register) {
  var name: Text = register.name
  var minimum: Minimum? = register.minimum
  var seen = heading_of(register, :settings)
  live saved = heading_of(register, :settings)
  live is_untouched =
    @minimum is some(votes) and not @name.is_blank() and @seen == Heading.settings(@name, votes)

  fn start_again() {
    (@name, @minimum, @seen) = (register.name, register.minimum, @saved)
  }

  // Another tab's change mustn't wipe out what's been typed.
  task follow {
    restart on @saved

    if @is_untouched or state.was_changed_here { start_again() }
  }

  fn save() {
    if @minimum is some(votes) and not @name.is_blank() {
      state.save(:configure(@name.trim(), votes), "Saved the settings.", seen: @seen)
    }
  }

  <section>
    <h2>"Settings"</h2>
    <form on.submit={save()}>
      <label>"Name of the parliament" <input required value={edit @name}/></label>
      <label>
        "Votes needed to be ranked" <input required inputmode="numeric" value={edit @minimum}/>
      </label>
      if @seen != @saved {
        <p class="alert danger" role="alert">
          "These have been changed in another tab. "
          <button type="button" class="link" on.click={start_again()}>"Start again"</button>
        </p>
      }
      <div><button disabled={@name.is_blank()}>"Save settings"</button></div>
    </form>
  </section>
}

view DataFiles() {
  var problem = ""
  var offered: Register? = none

  action open(file: File) {
    queue if running

    @problem = ""
    opened = read_register(await Files.read_text(file) else "") catch refused {
      @problem = "That file isn't a register, so nothing was changed. ({refused.message})"
      return
    }

    @offered = opened
  }

  <section class="files">
    <h2>"Your data"</h2>
    <p class="muted">
      "The register is kept in this browser and nowhere else. Download it to keep a copy, or to pass it on."
    </p>
    <button on.click={Files.download(File([json.encode(state.register)], "voting-record.json"))}>
      <Icon name={icons.download}/>"Download the register"
    </button>
    <button
      on.click={Files.download(File([figures_csv(state.register, state.analysis)], "figures.csv"))}
    >
      <Icon name={icons.sheet}/>"Download the figures as CSV"
    </button>
    <uploads.FileButton
      accept=".json,application/json"
      multiple={false}
      on.files={for file in value { open(file) }}
    >
      <Icon name={icons.folder_open}/>"Open a register"
    </uploads.FileButton>
    if not @problem.is_empty() { <p class="alert danger" role="alert">{@problem}</p> }
    <ImportButton/>
    <button on.click={@offered = Register("Our parliament")}>
      <Icon name={icons.file_plus}/>"Start an empty register"
    </button>
    <button on.click={@offered = vellmark}>
      <Icon name={icons.rotate_ccw}/>"Restore the fictional parliament"
    </button>
    <UnreadableFiles/>
    if @offered is some(next) { <ReplaceDialog next={next} on.close={@offered = none}/> }
  </section>
}

view UnreadableFiles() {
  var texts = List<Text>()
  live other_tabs =
    storage.watch(state.storage_key, on.outside_change: @texts = unreadable.texts())

  task look {
    restart on state.is_unreadable

    @texts = unreadable.texts()
  }

  action discard(text: Text, label: Text) {
    skip if running

    is_sure = await dialog.confirm(
      "Discard {label}?",
      detail: "It will be deleted from this browser, and Undo won't bring it back. Download it first if you may want to repair it.",
      accept: "Discard",
      is_destructive: true,
    )
    if is_sure { unreadable.discard(text) }
    @texts = unreadable.texts()
  }

  if @texts.is_empty() { return }

  <div class="files unreadable">
    <p class="muted">
      "A saved register that can't be read is kept just as it was stored. Download it to repair it, "
      "and then open it here. Discard it to free the storage that it takes up."
    </p>
    for at, text in @texts key at {
      (label, name) = if @texts.size == 1 {
        ("the unreadable register", "unreadable-register.json")
      } else {
        ("unreadable register {at + 1} of {@texts.size}", "unreadable-register-{at + 1}.json")
      }

      <button on.click={Files.download(File([text], name))}>
        <Icon name={icons.download}/>"Download {label}"
      </button>
      <button class="ghost discard" on.click={discard(text, label)}>
        <Icon name={icons.trash_2}/>"Discard {label}"
      </button>
    }
  </div>
}

view ReplaceDialog(next: Register, on.close) {
  <dialog.AlertDialog class="confirm" aria-label="Replace the register" on.close={on.close()}>
    <h2>"Replace the register?"</h2>
    <p>
      "“{next.name}” has {next.members.size.with_noun("member", "members")} and "
      "{next.votes.size.with_noun("vote", "votes")}. It will take the place of the register in this "
      "browser, so download that first if you want to keep it. Undo brings it back only until you "
      "reload the page, make {state.history.max_steps} more changes, or make one in another tab."
    </p>
    <div class="confirm-buttons">
      <button on.click={on.close()}>"Cancel"</button>
      <button
        class="danger"
        on.click={if state.save(:replace(next), "Opened {next.name}.") { on.close() }}
      >
        "Replace"
      </button>
    </div>
  </dialog.AlertDialog>
}
