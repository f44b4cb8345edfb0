import test_tabs { css }
import ./browsing { open_county }
import ./fixtures { dense_county, small_county }

with test_tabs

test "districts are listed as the towers stack them, each with a stop in the areas that it covers" {
  tab = open_county(small_county())
  expect tab.texts(css(".territory .name")) == ["Library", "Parks", "Fire", "Schools"]
  expect tab.texts(css(".territory .rate")) == ["1.000", "2.000", "3.000", "6.000"]
  expect tab.count(css(".kind-park .stop")) == 2
  stop = tab.bounding_box(css(".kind-park [aria-label='Covers South']"))
  south = tab.bounding_box(css(".area:nth-child(4)"))
  expect south.x < stop.x < south.x + south.width
}

test "a long name is shown whole, so two that end differently can be told apart" {
  var county = small_county()
  county.districts[1].name = "Fire Protection District No. 2"
  county.districts[2].name = "Fire Protection District No. 4"
  tab = open_county(county)
  tab.resize(each(1400, 390), 900)
  for kind in ["park", "fire"] {
    expect not tab.overflows_horizontally(css(".kind-{kind} .name"))
    row = tab.bounding_box(css(".kind-{kind} .label"))
    expect tab.bounding_box(css(".kind-{kind} .name")).height <= row.height
  }
}

test "a cut is drawn from its own area, along each line, to what it removed elsewhere" {
  tab = open_county(small_county())
  tab.set_reduced_motion(true)
  tab.click("Next cut")
  expect tab.attribute(css(".kind-park .is-origin"), "aria-label") == "Covers Middle"

  // The line of Parks runs from the center of Middle to the center of South.
  line = tab.bounding_box(css(".kind-park .line"))
  middle = tab.bounding_box(css(".is-cut"))
  expect (line.x - middle.x - middle.width / 2.0).abs() < 1.0
  expect (line.width - middle.width).abs() < 1.0

  mill = tab.bounding_box(css(".area:nth-child(4) .kind-school")).height / 6.0
  expect (tab.bounding_box(css(".area:nth-child(4) .removed")).height - 1.333 * mill).abs() < 1.0
}

test "a large chart shows a cut at once, without animating thousands of pieces" {
  set_time_limit(120s)
  tab = open_county(dense_county(200, 6))
  tab.click("Next cut")
  expect tab.count(css(".pulse")) == 0
}

test "only a chart of up to 1,000 pieces moves, whatever its shape" {
  set_time_limit(300s)
  (areas, districts) = each((3, 2), (100, 10), (143, 7), (11, 100))
  tab = open_county(dense_county(areas, districts))
  tab.click("Next cut")
  pieces = areas * districts
  expect tab.count(css(".pulse")) == if pieces <= 1_000 { pieces } else { 0 }
}
