// The register as this browser has saved it, and the figures that follow from it.
import json
import storage
import extra/undo { History }
import widgets/toasts
import ./rules/analysis { analyze }
import ./rules/change { Change }
import ./rules/heading { Heading }
import ./rules/meant { Meant, changed_as_meant }
import ./rules/register { Register }
import ./sample/sample { vellmark }

pub const storage_key = "register"

pub var history = History<Register>.new(max_steps: 50)

// After another tab's change, Undo would erase that tab's work, so the history starts over.
live saved =
  storage.slot(storage_key, vellmark, shows_notice: false, on.outside_change: @history.clear())

pub live register = @saved.value
pub live is_unreadable = @saved.is_unreadable
pub live is_unsaved = @saved.has_failed
pub live analysis = analyze(@register)

// Whether the latest change was this tab's own.
pub live was_changed_here = @history.can_undo() or @history.can_redo()

// Every vote, in order of date. The analysis has only those that count.
pub live votes = @register.votes_by_date()

// An unreadable register stays where it is until the next save, when the slot copies it to the
// first free key of "register.unread", "register.unread.2" and so on.
fn unreadable_keys() -> List<Text> {
  Storage.keys(:local)
    .filter(key => key.starts_with("{storage_key}.unread"))
    .sorted_by(key => key.size)
}

// Returns each saved register that couldn't be read, as it was stored, oldest first.
pub fn unreadable_texts() -> List<Text> {
  var texts = unreadable_keys().filter_map(key => Storage.get(:local, key))

  // While a change is unsaved, the slot doesn't follow what's in storage.
  if (@is_unreadable or @is_unsaved)
      and Storage.get(:local, storage_key) is some(text)
      and json.try_decode<Register>(text) is none
      and not texts.has(text) {
    texts.push(text)
  }

  texts
}

// The later copies move up, or the next one to be made would fill the gap and seem older.
fn remove_copy(text: Str) {
  keys = unreadable_keys()
  at = keys.find_where(key => Storage.get(:local, key) == text) else return
  _ = Storage.set(:local, keys[at], none)
  for later in at + 1..keys.size {
    if not Storage.set(:local, keys[later - 1], Storage.get(:local, keys[later])) { return }
    _ = Storage.set(:local, keys[later], none)
  }
}

// It's found by its text, since another tab may have moved it or saved over it.
pub fn discard_unreadable(text: Str) {
  remove_copy(text)

  // The tab may be showing the last good register, or changes that there was no room to save.
  if Storage.get(:local, storage_key) == text {
    shown = copy @register
    _ = Storage.set(:local, storage_key, none)
    if shown != vellmark { @saved.set(shown) }
  } else if @is_unsaved {
    restore(@register)

    // A slot that hasn't heard of another tab's save makes the copy again.
    remove_copy(text)
  }
}

fn warn_unsaved() {
  toasts.show("Your changes couldn't be saved on this device.", kind: :warning)
}

// Makes the change and says `done`, or else says why it can't be made and returns false. A form
// that edits or removes a record passes the heading that it was opened with, and one that refers to
// members, bills or parties passes those that it means.
pub fn save(
  change: Change,
  done: Str,
  seen: Heading? = none,
  meant: Meant = Meant(),
) -> ignorable Bool {
  before = @saved.change(
    it => replace(edit it, changed_as_meant(it, change, seen, meant))
  ) catch refused {
    toasts.show(refused.message, kind: :warning)
    return false
  }

  if before != @saved.value { @history.record(before) }
  if @is_unsaved { warn_unsaved() } else { toasts.show(done, kind: :success) }
  true
}

// `set` would erase another tab's work that this one hasn't heard of, as after a save that failed.
fn restore(version: Register) {
  shown = copy @register
  @saved.change(it => if it == shown { it = copy version })
  if @is_unsaved { warn_unsaved() }
}

pub fn undo() {
  var shown = copy @register
  if @history.undo(edit shown) { restore(shown) }
}

pub fn redo() {
  var shown = copy @register
  if @history.redo(edit shown) { restore(shown) }
}
