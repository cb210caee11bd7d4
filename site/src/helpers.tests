// Ways to read the page, which the page tests share.
import test_tabs { BrowserTab, css }

pub fn read_all(tab: BrowserTab, selector: Str) -> List<Text> { tab.texts(css(selector)) }

pub fn enter(tab: BrowserTab, field: Str, text: Str) {
  tab.type(field, text)
  tab.press("enter")
}

pub fn charges(tab: BrowserTab) -> List<Text> { read_all(tab, ".parcel footer strong") }
