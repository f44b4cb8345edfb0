import test_tabs { css }
import ./browsing { column, headings, open_county, open_results }
import ./county { County }
import ./examples
import ./fixtures { billed, giving, small_county }

with test_tabs

test "the final rates and sums are the ones worked by hand, whichever step was showing" {
  tab = open_results(small_county())
  expect tab.texts(css(".totals dd")) == ["$5,800,250", "$250", "$1,116,500", "$0", "$4,683,500"]
  expect column(tab, ".rates", "Requested mills") == ["6.000", "2.000", "3.000", "1.000"]
  expect column(tab, ".rates", "Final mills") == ["6.000", "0.667", "2.500", "0.000"]
  expect column(tab, ".rates", "Requested") == ["$3,600,000", "$1,000,000", "$900,000", "$300,250"]
  expect column(tab, ".rates", "Lost to rounding") == ["$0", "$0", "$0", "$250"]
  expect column(tab, ".rates", "Lost to cuts") == ["$0", "$666,500", "$150,000", "$300,000"]
  expect column(tab, ".rates", "Levied") == ["$3,600,000", "$333,500", "$750,000", "$0"]
  expect column(tab, ".area-totals", "Mills before cuts") == ["10.000", "12.000", "8.000"]
  expect column(tab, ".area-totals", "Mills after cuts") == ["8.500", "9.167", "6.667"]
  expect column(tab, ".area-totals", "Cap") == ["8.500", "10.000", "10.000"]
  expect column(tab, ".area-totals", "Standing") == ["At cap", "0.833 under", "3.333 under"]
}

test "the tables keep their columns in one order, whichever of them are shown" {
  set_time_limit(120s)
  (gives_back, rounds_rates, last_stage) = each(
    (false, false, "cuts"),
    (true, false, "giving back"),
    (false, true, "rounding"),
    (true, true, "rounding"),
  )
  is_untaxed = each(false, true)
  var county = County { ..examples.alder_county(), gives_back, rounds_rates }
  if is_untaxed {
    county.districts.push(examples.district(10, "Port", :other, 1_000, 1, []))
  }

  tab = open_results(county)
  var expected: List<Text> = [
    "District", "Requested mills", "Final mills", "Protected mills", "Requested",
    "Lost to rounding", "No territory to tax", "Lost to cuts", "Given back", "Bill rounding",
    "Levied",
  ]
  expected.retain(heading => is_untaxed or heading != "No territory to tax")
  expected.retain(heading => rounds_rates or heading != "Bill rounding")
  expect headings(tab, ".rates") == expected
  expect headings(tab, ".area-totals")
    == ["Area", "Mills before cuts", "Mills after {last_stage}", "Cap", "Standing"]
}

test "the chart leads to a district's explanation, and that leads back to its cut" {
  tab = open_county(small_county())
  tab.click("Fire")
  expect tab.is_visible("North was 0.833 over its cap, and its lower priorities were exhausted.")
  tab.click("Cut 2, in North")
  expect tab.is_visible("North sheds 0.833 mills")
  tab.click("See the final rates")
  expect tab.is_visible("What each district levies")
}

test "the explanation goes beside the tables at 80rem, or at 84rem with bill rounding on" {
  set_time_limit(120s)
  (rounds_rates, least_width) = each((false, 1_280), (true, 1_344))
  tab = open_results(County { ..small_county(), rounds_rates })
  for width in [least_width - 1, least_width] {
    tab.resize(width, 800)
    [rates, explanation, areas] = tab.bounding_boxes(css(".panel")) else panic("there are three")
    expect (explanation.y == rates.y) == (width == least_width)
    expect explanation.y < areas.y and areas.x == rates.x
  }
}

test "no figure is cut off where the table is narrowest beside the explanation" {
  set_time_limit(120s)
  example = examples.alder_county()
  tab = open_results(each(example, giving(example), billed(giving(example))))
  tab.resize(each(1100, 1280, 1344), 800)
  expect not tab.overflows_horizontally(css(".rates"))
}
