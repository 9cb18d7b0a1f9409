// Steps and readings that the page's tests share.
import test_tabs { BrowserTab, css, open_tab }

pub fn open_at(category: Str) -> BrowserTab {
  tab = open_tab("/")
  go_to(tab, category)
  tab
}

pub fn go_to(tab: BrowserTab, category: Str) { tab.click(css(".categories .name", text: category)) }

pub fn show(tab: BrowserTab, section: Str) { tab.click(css("[role=tab] span", text: section)) }

pub fn pick(tab: BrowserTab, destination: Str) {
  tab.click(css(".destinations .name", text: destination))
}

// The text of each element that matches, with bars between them.
pub fn seen(tab: BrowserTab, selector: Str) -> Text { tab.texts(css(selector)).join(" | ") }

pub fn progress(tab: BrowserTab) -> Text { seen(tab, ".completeness p") }
