// A saved register that can't be read is kept, and Method offers it for as long as it is.
import test_tabs { BrowserTab, css, open_blank_tab, open_tab, wait }
import ../fixture { open_small }

with test_tabs

const offers = ".unreadable button"

fn open_stored(text: Str) -> BrowserTab {
  tab = open_blank_tab()
  tab.store(:local, "register", text)
  tab.visit("/method")
  tab
}

// Downloads each one that's offered, and returns their bytes.
fn offered(tab: BrowserTab) -> List<List<u8>> {
  earlier = tab.downloads().size
  for label in tab.texts(css(offers)) { tab.click(label) }

  // Only ten downloads can begin at once.
  wait(3s)
  tab.downloads()[earlier..].map(file => file.body)
}

fn save_a_change(tab: BrowserTab, minimum: Int) {
  tab.type("Votes needed to be ranked", "{minimum}")
  tab.click("Save settings")
}

test "an unreadable register can be downloaded as it was, even after a save and a reload" {
  text = each("\{broken", "", "\u{feff} É\r\n\u{0}🗳 \n")
  tab = open_stored(text)
  expect tab.value("Name of the parliament") == "Assembly of Vellmark (fictional)"
  expect tab.has_text(css("main > .alert"), "The unreadable one can be downloaded under Method")
  expect tab.texts(css(offers)) == ["Download the unreadable register"]
  expect offered(tab) == [text.bytes.list()]
  save_a_change(tab, 3)
  expect offered(tab) == [text.bytes.list()]
  tab.reload()
  expect tab.value("Votes needed to be ranked") == "3" and offered(tab) == [text.bytes.list()]
}

test "a browser that never had one isn't offered it" {
  tab = open_tab("/method")
  expect tab.count(css(".unreadable")) == 0
  save_a_change(tab, 3)
  tab.reload()
  expect tab.count(css(".unreadable")) == 0
}

type Step = damage | save | save_elsewhere | fail_to_save | undo | reload

test "every register that was ever unreadable is offered once, oldest first" (steps: [Step; 6]) {
  set_time_limit(5m)
  (tab, other) = (open_small("/method"), open_tab("/method"))

  var kept = List<List<u8>>()
  for at, step in steps {
    tab.set_storage_full(step == :fail_to_save)
    match step {
      :damage => if not (tab.stored(:local, "register") else "").starts_with("broken") {
        tab.store(:local, "register", "broken {at}")
        kept.push("broken {at}".bytes)
      }
      :save | :fail_to_save => save_a_change(tab, 20 + at)
      :save_elsewhere => save_a_change(other, 20 + at)
      :undo => if tab.is_enabled("Undo") { tab.click("Undo") }
      :reload => tab.reload()
    }

    expect offered(tab) == kept and offered(other) == kept
  }
}

test "the tenth is offered after the ninth" {
  tab = open_small("/method")
  texts = List.filled_by(11, at => "broken {at}")
  for at, text in texts {
    tab.store(:local, "register", text)
    save_a_change(tab, 20 + at)
  }

  expect offered(tab) == texts.map(text => text.bytes.list())
}

test "a tab whose own changes aren't saved still offers one that turns up" {
  tab = open_small("/method")
  tab.set_storage_full(true)
  save_a_change(tab, 20)
  expect offered(tab).is_empty()
  tab.store(:local, "register", "broken")
  expect offered(tab) == ["broken".bytes.list()]
}
