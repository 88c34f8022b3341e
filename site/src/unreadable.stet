// Keeps each saved register that can't be read, until it's discarded.
import json
import ./rules/register { Register }
import ./state { storage_key }

// An unreadable register stays where it is until the next save, when the slot copies it to the
// first free key of "register.unread", "register.unread.2" and so on.
fn copy_keys() -> List<Text> {
  Storage.keys(:local)
    .filter(key => key.starts_with("{storage_key}.unread"))
    .sorted_by(key => key.size)
}

// Returns each saved register that couldn't be read, as it was stored, oldest first.
pub fn texts() -> List<Text> {
  var found = copy_keys().filter_map(key => Storage.get(:local, key))

  // While a change is unsaved, the slot doesn't follow what's in storage.
  if (state.is_unreadable or state.is_unsaved)
      and Storage.get(:local, storage_key) is some(text)
      and json.try_decode<Register>(text) is none
      and not found.has(text) {
    found.push(text)
  }

  found
}

// The later copies move up, or the next one to be made would fill the gap and seem older.
fn remove_copy(text: Str) {
  keys = copy_keys()
  at = keys.find_where(key => Storage.get(:local, key) == text) else return
  _ = Storage.set(:local, keys[at], none)
  for later in at + 1..keys.size {
    if not Storage.set(:local, keys[later - 1], Storage.get(:local, keys[later])) { return }
    _ = Storage.set(:local, keys[later], none)
  }
}

// It's found by its text, since another tab may have moved it or saved over it.
pub fn discard(text: Str) {
  remove_copy(text)

  // The tab may be showing the last good register, or changes that there was no room to save.
  if Storage.get(:local, storage_key) == text {
    state.overwrite_stored()
  } else if state.is_unsaved {
    state.retry_save()

    // A slot that hasn't heard of another tab's save makes the copy again.
    remove_copy(text)
  }
}
