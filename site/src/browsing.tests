import test_tabs { BrowserTab, css, open_tab }
import ./county { County }
import ./county_file

// Opens the page with this county already saved in the browser.
pub fn open_county(county: County) -> BrowserTab {
  tab = open_tab("/")
  tab.store(:unsent, "county", county_file.write_county(county))
  tab.reload()
  tab
}

// The cells in one column of a table. Columns count from 1.
pub fn column(tab: BrowserTab, table: Str, number: Int) -> List<Text> {
  tab.texts(css("{table} tbody tr > :nth-child({number})"))
}

pub fn open_editor(county: County) -> BrowserTab {
  tab = open_county(county)
  tab.click("Districts and rules")
  tab
}

// Goes to the last screen, and reads each district's final rate.
pub fn final_rates(tab: BrowserTab) -> List<Text> {
  tab.click("Final rates")
  column(tab, ".rates", 3)
}
