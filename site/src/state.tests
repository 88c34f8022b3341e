import test_tabs { wait }
import ./testing/page { add_bill, download, says_unsaved }
import ./testing/small_parliament { open_small }

with test_tabs

test "a change that couldn't be saved is still pointed out after the first notice has gone" {
  tab = open_small("/votes")
  tab.set_storage_full(true)
  add_bill(tab, "Canals Bill")
  tab.click("Dismiss")
  add_bill(tab, "Docks Bill")
  expect tab.is_visible("Your changes couldn't be saved on this device.")
  wait(1m)
  tab.click("Method")
  expect says_unsaved(tab)
  expect download(tab, "Download the register").contains("Docks Bill")
}
