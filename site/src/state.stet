// The register as this browser has saved it, and the figures that follow from it.
import storage
import extra/undo { History }
import widgets/toasts
import ./rules/analysis { analyze }
import ./rules/change { Change }
import ./rules/register { Register }
import ./rules/seen/saving { changed_as_seen }
import ./rules/seen/seen { Seen }
import ./sample/sample { vellmark }

pub const storage_key = "register"

pub var history = History<Register>.new(max_steps: 50)

// After another tab's change, Undo would erase that tab's work, so the history starts over.
live saved =
  storage.slot(storage_key, vellmark, shows_notice: false, on.outside_change: @history.clear())

pub live register = @saved.value
pub live is_unreadable = @saved.is_unreadable
pub live is_unsaved = @saved.has_failed
pub live analysis = analyze(@register)

// Whether the latest change was this tab's own.
pub live was_changed_here = @history.can_undo() or @history.can_redo()

// Every vote, in order of date. The analysis has only those that count.
pub live votes = @register.votes_by_date()

fn warn_unsaved() {
  toasts.show("Your changes couldn't be saved on this device.", kind: :warning)
}

// Makes the change and says `done`, or else says why it can't be made and returns false. A form
// calls it through `form_about`, which keeps `seen`.
pub fn save(change: Change, done: Str, seen: Seen) -> Bool {
  before = @saved.change(it => replace(edit it, changed_as_seen(it, change, seen))) catch refused {
    toasts.show(refused.message, kind: :warning)
    return false
  }

  if before != @saved.value { @history.record(before) }
  if @is_unsaved { warn_unsaved() } else { toasts.show(done, kind: :success) }
  true
}

// `set` would erase another tab's work that this one hasn't heard of, as after a save that failed.
fn restore(version: Register) {
  shown = copy @register
  @saved.change(it => if it == shown { it = copy version })
  if @is_unsaved { warn_unsaved() }
}

pub fn undo() {
  var shown = copy @register
  if @history.undo(edit shown) { restore(shown) }
}

pub fn redo() {
  var shown = copy @register
  if @history.redo(edit shown) { restore(shown) }
}

pub fn retry_save() { restore(@register) }

// Puts what this tab shows in place of whatever is stored, and keeps no copy of that.
pub fn overwrite_stored() {
  shown = copy @register
  _ = Storage.set(:local, storage_key, none)
  if shown != vellmark { @saved.set(shown) }
}
