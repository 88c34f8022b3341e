// Offers each saved register that can't be read, to download or discard.
import browser
import icons { Icon }
import storage
import widgets/dialog
import ../../state
import ../../unreadable

pub view UnreadableFiles(...div) {
  var texts = List<Text>()
  live other_tabs = storage.watch(state.storage_key, on.outside_change: @texts = unreadable.texts())

  task look {
    restart on state.is_unreadable

    @texts = unreadable.texts()
  }

  action discard(text: Text, label: Text) {
    skip if running

    is_sure = await dialog.confirm(
      "Discard {label}?",
      detail: "It will be deleted from this browser, and Undo won't bring it back. Download it first if you may want to repair it.",
      accept: "Discard",
      is_destructive: true,
    )
    if is_sure { unreadable.discard(text) }
    @texts = unreadable.texts()
  }

  if @texts.is_empty() { return }

  <div class="unreadable" ...>
    <p class="muted">
      "A saved register that can't be read is kept just as it was stored. Download it to repair it, "
      "and then open it here. Discard it to free the storage that it takes up."
    </p>
    for at, text in @texts key at {
      (label, name) = if @texts.size == 1 {
        ("the unreadable register", "unreadable-register.json")
      } else {
        ("unreadable register {at + 1} of {@texts.size}", "unreadable-register-{at + 1}.json")
      }

      <button on.click={Files.download(File([text], name))}>
        <Icon name={icons.download}/>"Download {label}"
      </button>
      <button class="ghost discard" on.click={discard(text, label)}>
        <Icon name={icons.trash_2}/>"Discard {label}"
      </button>
    }
  </div>
}
