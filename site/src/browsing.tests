import test_tabs { BrowserTab, css, open_tab }
import ./county { County }
import ./county_file

// Opens the page with this county already saved in the browser.
pub fn open_county(county: County) -> BrowserTab {
  tab = open_tab("/")
  tab.store(:unsent, "county", county_file.write_county(county))
  tab.reload()
  tab
}

pub fn headings(tab: BrowserTab, table: Str) -> List<Text> { tab.texts(css("{table} th")) }

// The cells under one of a table's headings.
pub fn column(tab: BrowserTab, table: Str, heading: Str) -> List<Text> {
  at = headings(tab, table).find(heading) else panic("the table has no such heading")
  tab.texts(css("{table} tbody tr > :nth-child({at + 1})"))
}

// The cells that a district has under these headings.
pub fn cells(tab: BrowserTab, table: Str, district: Str, under: [Text]) -> List<Text> {
  row = column(tab, table, "District").find(district) else panic("the table has no such district")
  under.map(heading => column(tab, table, heading)[row])
}

// One of the totals of Final rates.
pub fn total(tab: BrowserTab, label: Str) -> Text {
  at = tab.texts(css(".totals dt")).find(label) else panic("there's no such total")
  tab.texts(css(".totals dd"))[at]
}

// A figure's digits, which are dollars for a sum and units for a rate.
pub fn number_in(figure: Str) -> Int {
  digits = figure.replace("$", "").replace(",", "").replace(".", "").replace("−", "-")
  digits.to_int() else panic("that isn't a figure")
}

// The figures in one row of a table, each after its column's heading or its own label, as in
// "Levied: $500". One that has neither is given bare. Rows count from 1.
pub fn labeled_figures(tab: BrowserTab, table: Str, row: Int) -> List<Text> {
  in_row = "{table} tr[aria-rowindex='{row + 1}'] > td"
  (figures, boxes) = (tab.texts(css(in_row)), tab.bounding_boxes(css(in_row)))
  shown = headings(tab, table)
  heading_boxes = if shown.is_empty() { [] } else { tab.bounding_boxes(css("{table} th")) }
  var read_out = List<Text>()
  for at in 1..figures.size {
    label = match heading_boxes.find_where(it => (it.x - boxes[at].x).abs() < 1.0) {
      some(over) => some(shown[over])
      none => card_label(tab, "{in_row}:nth-child({at + 1})")
    }

    read_out.push(if label is some(words) { "{words}: {figures[at]}" } else { figures[at] })
  }

  read_out
}

// A card draws its label in the space beside or above the figure, and off the card if there's none.
// A test can't measure the label, or a figure that's bare text, so it measures the space if it can.
fn card_label(tab: BrowserTab, cell: Str) -> Text? {
  if tab.count(css("{cell} > *")) > 0 {
    (outer, figure) = (tab.bounding_box(css(cell)), tab.bounding_box(css("{cell} > *")))
    if figure.x - outer.x < 100.0 and figure.y - outer.y < 15.0 { return none }
  }

  tab.attribute(css(cell), "data-label")
}

// Whether the chart is scrolled so that this area is in view.
pub fn shows_area(tab: BrowserTab, name: Str) -> Bool {
  tab.bounding_box(css(".caption strong", text: name)).overlaps(tab.bounding_box(css("#chart")))
}

pub fn open_editor(county: County) -> BrowserTab {
  tab = open_county(county)
  tab.click("Districts and rules")
  tab
}

pub fn open_results(county: County) -> BrowserTab {
  tab = open_county(county)
  tab.click("Final rates")
  tab
}

// Goes to the last screen, and reads each district's final rate.
pub fn final_rates(tab: BrowserTab) -> List<Text> {
  tab.click("Final rates")
  column(tab, ".rates", "Final mills")
}
