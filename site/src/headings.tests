// Whether the sheet and the text say that they've been confirmed.
import test_tabs { BrowserTab, open_tab, role }
import ./helpers { download, enter, january_8, read_all }
import ./rules/reader { below_date, read_text }

with test_tabs, Clock = january_8()

// What the sheet's heading says below the date placed, and its total. The text has to agree.
fn heading(tab: BrowserTab) -> List<Text> {
  text = download(tab)
  said = read_all(tab, ".reference > *")[2..].list()
  expect below_date(read_text(text)) == said
  for phrase in ["Revision 1", "Proposed revision", "Not yet confirmed"] {
    for whole in [text, read_all(tab, ".sheet").join("")] {
      expect whole.contains(phrase) == said.any(line => line.starts_with(phrase))
    }
  }

  total = read_all(tab, ".whole .sum dd")
  tab.click(role(:tab, "Order"))
  said + total
}

test "a draft and a revision that's under way say that they aren't confirmed" {
  tab = open_tab("/")
  expect heading(tab) == ["Not yet confirmed", "$639.83"]
  tab.click("Confirm the order")
  expect heading(tab) == ["$639.83"]
  tab.click("Revise")
  enter(tab, "Discount", "25")
  expect heading(tab)
    == ["Proposed revision, dated Fri, Jan 8, 2027", "Not yet confirmed", "$535.36"]
  for button in ["Discard the revision", "Revise"] { tab.click(button) }
  enter(tab, "Discount", "15")
  tab.click("Confirm the revision")
  expect heading(tab) == ["Revision 1, dated Fri, Jan 8, 2027", "$605.00"]
}

test "a draft says so on paper" {
  tab = open_tab("/")
  tab.set_printing(true)
  expect tab.is_visible("Not yet confirmed")
}
