// A saved register that can't be read is kept, and Method offers it for as long as it is.
import test_tabs { BrowserTab, css, open_tab, wait }
import ./testing/page { open_stored, store, stored }
import ./testing/small_parliament { open_small }

with test_tabs

const offers = ".unreadable button:not(.discard)"

// Downloads each one that's offered, and returns their bytes.
fn offered(tab: BrowserTab) -> List<List<u8>> {
  earlier = tab.downloads().size
  for label in tab.texts(css(offers)) { tab.click(label) }

  // Only ten downloads can begin at once.
  wait(3s)
  tab.downloads()[earlier..].map(file => file.body)
}

fn save_a_change(tab: BrowserTab, minimum: Int) {
  tab.type("Votes needed to be ranked", "{minimum}")
  tab.click("Save settings")
}

fn discard_oldest(tab: BrowserTab, answer: Str = "Discard") {
  tab.click(tab.texts(css(".discard"))[0])
  tab.click(answer)
}

test "an unreadable register can be downloaded as it was, even after a save and a reload" {
  text = each("\{broken", "", "\u{feff} É\r\n\u{0}🗳 \n")
  tab = open_stored(text, "/method")
  expect tab.value("Name of the parliament") == "Assembly of Vellmark (fictional)"
  expect tab.has_text(css("main > .alert"), "The unreadable one can be downloaded under Method")
  expect tab.texts(css(offers)) == ["Download the unreadable register"]
  expect offered(tab) == [text.bytes.list()]
  save_a_change(tab, 3)
  expect offered(tab) == [text.bytes.list()]
  tab.reload()
  expect tab.value("Votes needed to be ranked") == "3" and offered(tab) == [text.bytes.list()]
}

test "a browser that never had one isn't offered it" {
  tab = open_tab("/method")
  expect tab.count(css(".unreadable")) == 0
  save_a_change(tab, 3)
  tab.reload()
  expect tab.count(css(".unreadable")) == 0
}

type Step = damage | save | save_elsewhere | fail_to_save | undo | reload | discard

test "every register that was ever unreadable is offered once, oldest first, until it's discarded" (
  steps: [Step; 6],
) {
  set_time_limit(5m)
  (tab, other) = (open_small("/method"), open_tab("/method"))

  var kept = List<List<u8>>()
  for at, step in steps {
    tab.set_storage_full(step == :fail_to_save)
    match step {
      :damage => if not (stored(tab) else "").starts_with("broken") {
        store(tab, "broken {at}")
        kept.push("broken {at}".bytes)
      }
      :save | :fail_to_save => save_a_change(tab, 20 + at)
      :save_elsewhere => save_a_change(other, 20 + at)
      :undo => if tab.is_enabled("Undo") { tab.click("Undo") }
      :reload => tab.reload()
      :discard => if not kept.is_empty() {
        discard_oldest(tab)
        _ = kept.remove(0)
      }
    }

    expect offered(tab) == kept and offered(other) == kept
  }
}

test "the tenth is offered after the ninth" {
  tab = open_small("/method")
  texts = List.filled_by(11, at => "broken {at}")
  for at, text in texts {
    store(tab, text)
    save_a_change(tab, 20 + at)
  }

  expect offered(tab) == texts.map(text => text.bytes.list())
}

test "a tab whose own changes aren't saved still offers one that turns up" {
  tab = open_small("/method")
  tab.set_storage_full(true)
  save_a_change(tab, 20)
  expect offered(tab).is_empty()
  store(tab, "broken")
  expect offered(tab) == ["broken".bytes.list()]
}

test "discarding asks first, and leaves the register that was saved since" {
  tab = open_stored("\{broken", "/method")
  save_a_change(tab, 3)
  discard_oldest(tab, answer: "Cancel")
  expect offered(tab) == ["\{broken".bytes.list()]
  discard_oldest(tab)
  expect offered(tab).is_empty() and tab.is_enabled("Undo")
  tab.reload()
  expect offered(tab).is_empty() and tab.stored_keys(:local) == ["register"]
  expect tab.value("Votes needed to be ranked") == "3"
}

test "discarding one before any save takes its notice away, in every tab" {
  (tab, other) = (open_stored(each("\{broken", ""), "/method"), open_tab("/method"))
  discard_oldest(tab)
  for it in [tab, other] {
    expect offered(it).is_empty() and it.count(css("main > .alert")) == 0
  }

  expect tab.stored_keys(:local).is_empty()
}

test "the others stay in order when one is discarded" {
  tab = open_small("/method")
  for at, text in ["a", "b", "c", "d"] {
    store(tab, text)
    save_a_change(tab, 20 + at)
    if text == "c" { discard_oldest(tab) }
  }

  expect offered(tab) == ["b", "c", "d"].map(text => text.bytes.list())
}

test "discarding leaves what another tab saves while the question is open" {
  (tab, other) = (open_stored("\{broken", "/method"), open_tab("/method"))
  tab.click("Discard the unreadable register")
  save_a_change(other, 3)
  tab.click("Discard")
  tab.reload()
  expect tab.value("Votes needed to be ranked") == "3" and offered(tab).is_empty()
}

test "discarding keeps the last good register, if the tab still shows it" {
  tab = open_small("/method")
  store(tab, "broken")
  discard_oldest(tab)
  tab.reload()
  expect tab.value("Name of the parliament") == "Test Assembly" and offered(tab).is_empty()
}

test "a change that there was no room for is saved once discarding has made some" {
  tab = open_stored("\{broken", "/method")
  if each(true, false) { save_a_change(tab, 2) }
  tab.set_storage_full(true)
  save_a_change(tab, 3)
  tab.set_storage_full(false)
  discard_oldest(tab)
  expect tab.count(css("main > .alert")) == 0
  tab.reload()
  expect tab.value("Votes needed to be ranked") == "3" and offered(tab).is_empty()
}

test "discarding in a tab that couldn't save leaves another tab's work alone" {
  (tab, other) = (open_stored("\{broken", "/method"), open_tab("/method"))
  tab.set_storage_full(true)
  save_a_change(tab, 3)
  tab.set_storage_full(false)
  save_a_change(other, 4)
  discard_oldest(tab)
  tab.reload()
  expect tab.value("Votes needed to be ranked") == "4" and offered(tab).is_empty()
}
