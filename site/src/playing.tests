// Steps that the page tests share.
import json
import test_tabs { BrowserTab, css, open_blank_tab }
import ./family { Decision }

// Opens the page in a browser where these decisions were saved.
pub fn open_with(decisions: List<Decision>) -> BrowserTab {
  tab = open_blank_tab()
  tab.store(:local, "family", "\{\"decisions\":{json.encode(decisions)}}")
  tab.visit("/")
  tab
}

pub fn click_each(tab: BrowserTab, labels: [Str]) {
  for label in labels { tab.click(label) }
}

pub fn heading(tab: BrowserTab) -> Text { tab.texts(css("main h1")).join(" ") }
