// What the agent is told, and what's kept, when the browser won't save.
import test_tabs { BrowserTab, css, open_blank_tab, role }
import ./helpers { enter, january_8, read_all }

with test_tabs, Clock = january_8()

const not_saved = "Your changes aren't saved."

fn warning(tab: BrowserTab) -> List<Text> { read_all(tab, ".unsaved b") }

fn dismiss_all(tab: BrowserTab) {
  while tab.is_visible("Dismiss") { tab.click("Dismiss") }
}

test "with storage blocked, every screen warns of it whatever is dismissed, but the printout doesn't" {
  tab = open_blank_tab()
  tab.set_storage_full(true)
  tab.visit("/")
  expect warning(tab).is_empty()
  enter(tab, "Discount", "20")
  dismiss_all(tab)
  tab.click("Confirm the order")
  for screen in ["Order", "Stock", "Confirmation", "All orders"] {
    tab.click(role(:tab, screen))
    expect tab.screen().contains("saved") and warning(tab) == [not_saved]
    expect tab.has_text(css(".unsaved"), "Delete orders") and tab.count(css(".unsaved button")) == 0
  }

  tab.set_printing(true)
  expect tab.screen().contains("$570.18") and not tab.screen().contains("saved")
}
