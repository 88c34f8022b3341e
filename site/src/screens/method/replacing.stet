// Replaces the whole register. A button offers another one, and the dialog asks before it's saved.
import browser
import icons { Icon }
import uploads
import widgets/dialog
import ../../forms/form_about { form_about }
import ../../register_file { read_register }
import ../../rules/register { Register }
import ../../sample/sample { vellmark }
import ../../state

pub view OpenFileButton(on.offer: Register) {
  var problem = ""

  action open(file: File) {
    queue if running

    @problem = ""
    opened = read_register(await Files.read_text(file) else "") catch refused {
      @problem = "That file isn't a register, so nothing was changed. ({refused.message})"
      return
    }

    await on.offer(opened)
  }

  <uploads.FileButton
    accept=".json,application/json"
    multiple={false}
    on.files={for file in value { open(file) }}
  >
    <Icon name={icons.folder_open}/>"Open a register"
  </uploads.FileButton>
  if not @problem.is_empty() { <p class="alert danger" role="alert">{@problem}</p> }
}

pub view StartOverButtons(on.offer: Register) {
  <button on.click={on.offer(Register("Our parliament"))}>
    <Icon name={icons.file_plus}/>"Start an empty register"
  </button>
  <button on.click={on.offer(vellmark)}>
    <Icon name={icons.rotate_ccw}/>"Restore the fictional parliament"
  </button>
}

pub view ReplaceDialog(next: Register, on.close) {
  live form = form_about(:whole_register)

  <dialog.AlertDialog class="confirm" aria-label="Replace the register" on.close={on.close()}>
    <h2>"Replace the register?"</h2>
    <p>
      "“{next.name}” has {next.members.size.with_noun("member", "members")} and "
      "{next.votes.size.with_noun("vote", "votes")}. It will take the place of the register in this "
      "browser, so download that first if you want to keep it. Undo brings it back only until you "
      "reload the page, make {state.history.max_steps} more changes, or make one in another tab."
    </p>
    <div class="confirm-buttons">
      <button on.click={on.close()}>"Cancel"</button>
      <button
        class="danger"
        on.click={if @form.save(:replace(next), "Opened {next.name}.") { on.close() }}
      >
        "Replace"
      </button>
    </div>
  </dialog.AlertDialog>
}
