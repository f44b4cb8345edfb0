import test_tabs { css }
import ./browsing { cells, column, headings, labeled_figures, number_in, open_results, total }
import ./county { County }
import ./examples
import ./fixtures { billed, giving, school_and_parks, small_county, uncut_county }

with test_tabs

test "the example's totals come in the order of the columns below them" {
  tab = open_results(examples.alder_county())
  expect tab.texts(css(".totals dt"))
    == ["Requested", "Lost to rounding", "Lost to cuts", "Given back", "Levied"]
  expect tab.texts(css(".totals dt")) == headings(tab, ".rates")[4..]
  expect total(tab, "Levied") == "$38,184,870"
}

test "a district with no territory is told so" {
  var county = small_county()
  county.districts[1].area_ids = Set()
  tab = open_results(county)
  tab.click("Parks")
  expect tab.is_visible("It covers no area, so it has nothing to tax.")
  expect total(tab, "Lost to rounding") == "$250"
  expect total(tab, "No territory to tax") == "$1,000,000"
  expect column(tab, ".rates", "No territory to tax") == ["$0", "$1,000,000", "$0", "$0"]
  expect tab.texts(css(".totals dt")) == headings(tab, ".rates")[4..]
}

test "with giving back on, the rows and totals have what was given back, and add up as shown" {
  tab = open_results(giving(examples.alder_county()))
  expect cells(tab, ".rates", "Bayview Schools", [
    "Requested", "Lost to rounding", "Lost to cuts", "Given back", "Levied",
  ]) == ["$17,500,000", "$30", "$0", "$0", "$17,499,970"]
  expect cells(tab, ".rates", "Lake Parks", headings(tab, ".rates")) == [
    "Lake Parks", "1.519", "0.375", "None", "$3,100,000", "$1,240", "$3,098,760", "$765,000",
    "$765,000",
  ]
  expect tab.texts(css(".totals dd"))
    == ["$47,300,000", "$6,490", "$9,108,640", "$765,000", "$38,949,870"]
  expect column(tab, ".area-totals", "Mills after giving back")[2..6]
    == ["8.836", "8.623", "9.470", "10.000"]
  expect tab.count(css(".offer")) == 0
}

test "rates that round down have their bill rounding in a column and a total" {
  tab = open_results(billed(uncut_county()))
  expect column(tab, ".rates", "Final mills") == ["4.120", "2.000", "0.000"]
  expect column(tab, ".rates", "Lost to rounding") == ["$0", "$400", "$0"]
  expect column(tab, ".rates", "Bill rounding") == ["−$3,000", "$0", "−$4,000"]
  expect tab.texts(css(".totals dt"))
    == ["Requested", "Lost to rounding", "Lost to cuts", "Given back", "Bill rounding", "Levied"]
  expect tab.texts(css(".totals dt")) == headings(tab, ".rates")[4..]
  expect tab.texts(css(".totals dd")) == ["$6,127,400", "$400", "$0", "$0", "−$7,000", "$6,120,000"]
  expect column(tab, ".area-totals", "Mills after rounding") == ["6.120"]
}

test "bill rounding comes after the cuts and any giving back, and its row adds up as shown" {
  set_time_limit(120s)
  (cap, gives_back, rate, lost, given, rounding, levied, east) = each(
    (6_667, false, "1.670", "$1,333,000", "$0", "+$3,000", "$1,670,000", "6.170"),
    (6_665, false, "1.670", "$1,335,000", "$0", "+$5,000", "$1,670,000", "6.170"),
    (6_664, false, "1.660", "$1,336,000", "$0", "−$4,000", "$1,660,000", "6.160"),
    (6_662, true, "2.160", "$1,338,000", "$500,000", "−$2,000", "$2,160,000", "6.660"),
  )
  tab = open_results(billed(County { ..school_and_parks(cap), gives_back }))
  expect column(tab, ".rates", "Final mills") == ["4.500", rate]
  expect cells(tab, ".rates", "Parks", tab.texts(css(".totals dt")))
    == ["$3,000,000", "$0", lost, given, rounding, levied]
  expect column(tab, ".area-totals", "Mills after rounding") == [east, "4.500"]
}

test "a rate that's given back to its area's cap isn't rounded past it" {
  tab = open_results(billed(giving(school_and_parks(6_667))))
  expect column(tab, ".rates", "Final mills") == ["4.500", "2.160"]
  expect column(tab, ".rates", "Bill rounding") == ["$0", "−$7,000"]
  expect column(tab, ".area-totals", "Standing") == ["0.007 under", "At cap"]
}

test "Hill Hospital's figures have their labels or headings, in a window of any width" {
  set_time_limit(120s)
  (rounds_rates, figures) = each(
    (false, ["Lost to cuts: $373,460", "Levied: $376,300"]),
    (true, ["Lost to cuts: $373,460", "Bill rounding: $0"]),
  )
  tab = open_results(County { ..examples.alder_county(), rounds_rates })
  for width in [320, 639, 640, 700, 768, 769, 1_280] {
    tab.resize(width, 800)
    shown = labeled_figures(tab, ".rates", 7)
    expect (width, figures.filter(figure => not shown.has(figure))) == (width, [])
  }
}

test "each figure's column sorts by that figure, as a number" {
  set_time_limit(120s)

  // With Port, every column is shown, and none is the same all the way down.
  var county = billed(giving(examples.alder_county()))
  county.districts.push(examples.district(10, "Port", :other, 1_000, 1, [], protected_rate: 400))
  tab = open_results(county)
  for heading in headings(tab, ".rates")[1..] {
    tab.click(css(".rates th button", text: heading))
    numbers =
      column(tab, ".rates", heading).map(cell => if cell == "None" { 0 } else { number_in(cell) })
    expect (heading, numbers) == (heading, numbers.sorted()) and numbers.first() != numbers.last()
  }
}
