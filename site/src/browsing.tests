import json
import test_tabs { BrowserTab, open_blank_tab }
import ./county { County }

// Opens the page with this county already saved in the browser.
pub fn open_county(county: County) -> BrowserTab {
  tab = open_blank_tab()
  tab.store(:local, "county", json.encode(county))
  tab.visit("/")
  tab
}
