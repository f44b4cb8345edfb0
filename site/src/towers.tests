import test_tabs { becomes_true, css, open_tab }
import ./browsing { open_county }
import ./fixtures { dense_county, small_county }

with test_tabs

test "each area shows its districts' rates, their total and its cap" {
  tab = open_county(small_county())
  expect tab.texts(css(".area:nth-child(2) .block")) == ["6.000", "3.000", "1.000"]
  expect tab.texts(css(".caption .total")) == ["10.000", "12.000", "8.000"]
  expect tab.texts(css(".caption small")) == ["cap 8.500", "cap 10.000", "cap 10.000"]
  expect tab.texts(css(".caption .badge")) == ["1.500 over", "2.000 over", "2.000 under"]
}

test "a tower is drawn to scale against its cap" {
  tab = open_county(small_county())
  schools = tab.bounding_box(css(".area:nth-child(2) .kind-school"))
  overflow = tab.bounding_box(css(".area:nth-child(2) .overflow"))
  cap = tab.bounding_box(css(".area:nth-child(2) .cap"))
  mill = schools.height / 6.0
  expect (overflow.height - 1.5 * mill).abs() < 1.0
  expect (schools.y - (cap.y + cap.height) - 2.5 * mill).abs() < 1.0
}

test "the cap's line passes behind a block, and doesn't strike through its rate" {
  tab = open_tab("/")
  tab.resize(1400, 950)
  tab.set_reduced_motion(true)
  tab.click("2. Cedar Flat")
  block = css(".area:nth-child(3) [data-tip='Shore Parks: 0.943']")
  line = tab.bounding_box(css(".area:nth-child(3) .cap"))
  expect line.overlaps(tab.bounding_box(css(".area:nth-child(3) .block span", text: "0.943")))

  // The pointer finds whichever is in front where they cross.
  tab.point_at(block, 4.0, line.y + 1.0 - tab.bounding_box(block).y)
  expect becomes_true(2s, () => tab.is_visible("Shore Parks: 0.943"))
}

test "on a phone, a badge with a long figure stays within its area's column" {
  var county = dense_county(14, 1)
  county.districts[0].request = 50_000_000_000
  tab = open_county(county)
  tab.resize(390, 800)
  (area, badge) = (tab.bounding_boxes(css(".area"))[0], tab.bounding_boxes(css(".badge"))[0])
  expect tab.texts(css(".badge"))[0] == "3571428.071 over" and badge.width <= area.width
}
