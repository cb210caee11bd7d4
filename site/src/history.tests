// What Undo and Redo can take back.
import test_tabs { open_tab }
import ./helpers { january_8 }

with test_tabs, Clock = january_8()

test "Undo takes back the last 200 changes, and Ctrl+Shift+Z redoes one" {
  set_time_limit(180s)
  tab = open_tab("/")
  for _ in 0..201 { tab.click("One more Jazz record") }
  expect tab.value("Quantity of Jazz record") == "204"
  for _ in 0..200 {
    expect tab.is_enabled("Undo")
    tab.click("Undo")
  }

  expect tab.is_disabled("Undo") and tab.value("Quantity of Jazz record") == "4"
  tab.press_in("New order", "ctrl+shift+z")
  expect tab.value("Quantity of Jazz record") == "5"
}
