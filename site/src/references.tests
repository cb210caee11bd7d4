// No reference is ever given to two orders.
import test_tabs { open_tab }
import ./helpers { reference, start_order }

with test_tabs

test "a reference that was undone isn't given again" {
  tab = open_tab("/")
  start_order(tab)
  expect reference(tab) == "AF-10483"
  tab.click("Undo")
  if each(false, true) { tab.reload() }
  start_order(tab)
  expect reference(tab) == "AF-10484"
}
