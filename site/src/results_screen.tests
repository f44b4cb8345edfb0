import test_tabs { css }
import ./browsing { column, headings, open_county, open_results }
import ./county { County }
import ./examples
import ./fixtures {
  billed, east_and_west, giving, protected_example, roomy_county, school_and_parks, small_county,
  tiny_county, uncut_county,
}

with test_tabs

test "the final rates and sums are the ones worked by hand, whichever step was showing" {
  tab = open_results(small_county())
  expect tab.texts(css(".totals dd")) == ["$5,800,250", "$250", "$1,116,500", "$0", "$4,683,500"]
  expect column(tab, ".rates", "Requested mills") == ["6.000", "2.000", "3.000", "1.000"]
  expect column(tab, ".rates", "Final mills") == ["6.000", "0.667", "2.500", "0.000"]
  expect column(tab, ".rates", "Requested") == ["$3,600,000", "$1,000,000", "$900,000", "$300,250"]
  expect column(tab, ".rates", "Lost to rounding") == ["$0", "$0", "$0", "$250"]
  expect column(tab, ".rates", "Lost to cuts") == ["$0", "$666,500", "$150,000", "$300,000"]
  expect column(tab, ".rates", "Levied") == ["$3,600,000", "$333,500", "$750,000", "$0"]
  expect column(tab, ".area-totals", "Mills before cuts") == ["10.000", "12.000", "8.000"]
  expect column(tab, ".area-totals", "Mills after cuts") == ["8.500", "9.167", "6.667"]
  expect column(tab, ".area-totals", "Cap") == ["8.500", "10.000", "10.000"]
  expect column(tab, ".area-totals", "Standing") == ["At cap", "0.833 under", "3.333 under"]
}

test "the tables keep their columns in one order, whichever of them are shown" {
  set_time_limit(120s)
  (gives_back, rounds_rates, last_stage) = each(
    (false, false, "cuts"),
    (true, false, "giving back"),
    (false, true, "rounding"),
    (true, true, "rounding"),
  )
  is_untaxed = each(false, true)
  var county = County { ..examples.alder_county(), gives_back, rounds_rates }
  if is_untaxed {
    county.districts.push(examples.district(10, "Port", :other, 1_000, 1, []))
  }

  tab = open_results(county)
  var expected: List<Text> = [
    "District", "Requested mills", "Final mills", "Protected mills", "Requested",
    "Lost to rounding", "No territory to tax", "Lost to cuts", "Given back", "Bill rounding",
    "Levied",
  ]
  expected.retain(heading => is_untaxed or heading != "No territory to tax")
  expected.retain(heading => rounds_rates or heading != "Bill rounding")
  expect headings(tab, ".rates") == expected
  expect headings(tab, ".area-totals")
    == ["Area", "Mills before cuts", "Mills after {last_stage}", "Cap", "Standing"]
}

test "the district that lost most is explained first" {
  tab = open_results(small_county())
  expect tab.texts(css("#explanation h2")) == ["Parks"]
  expect tab.texts(css("#explanation small")) == [
    "Middle was 2.000 over its cap, and priority 3 is the lowest there.",
    "The rate fell from 2.000 to 0.667, and $399,900 of the loss was in other areas.",
    "0.667 mills on $500,000,000",
  ]
  expect tab.has_text(css("#explanation .note"), "room for 0.833 mills")
  expect (tab.bounding_box(css(".kept")).width / tab.bounding_box(css(".bar")).width - 0.3335).abs()
    < 0.01
}

test "a district that's picked from a sorted table has its own losses listed" {
  tab = open_results(small_county())
  tab.click("Final mills")
  tab.click("Library")
  expect tab.texts(css("#explanation b")) == ["$300,250", "−$250", "−$200,100", "−$99,900", "$0"]
  whole = tab.bounding_box(css(".bar")).width
  expect tab.bounding_boxes(css(".lost")).map(it => (it.width / whole).to_fixed(2))
    == ["0.67", "0.33"]
  tab.click("Schools")
  expect tab.is_visible("No cut took anything from this district.")
}

test "the chart leads to a district's explanation, and that leads back to its cut" {
  tab = open_county(small_county())
  tab.click("Fire")
  expect tab.is_visible("North was 0.833 over its cap, and its lower priorities were exhausted.")
  tab.click("Cut 2, in North")
  expect tab.is_visible("North sheds 0.833 mills")
  tab.click("See the final rates")
  expect tab.is_visible("What each district levies")
}

test "no figure is cut off where the table is narrowest beside the explanation" {
  set_time_limit(120s)
  example = examples.alder_county()
  tab = open_results(each(example, giving(example), billed(giving(example))))
  tab.resize(each(1100, 1280, 1344), 800)
  expect not tab.overflows_horizontally(css(".rates"))
}

test "a lower priority that an earlier cut emptied still counts as exhausted" {
  // The cut in Middle takes all of priority 3, so the one in North begins with Fire.
  tab = open_results(County { ..small_county(), cap: 9_000 })
  tab.click("Fire")
  expect tab.texts(css("#explanation small"))[..2] == [
    "North was 0.500 over its cap, and its lower priorities were exhausted.",
    "The rate fell from 3.000 to 2.500, and $100,000 of the loss was in other areas.",
  ]
  expect tab.count(css("#explanation .note")) == 0
}

test "a district isn't offered more room than it lost" {
  tab = open_results(roomy_county())
  tab.click("Parks")
  expect tab.texts(css("#explanation .note strong"))
    == ["Later cuts left room for 2.000 mills of this rate."]
  expect tab.texts(css("#explanation small"))[..2] == [
    "Center was 2.000 over its cap, and priority 2 is the lowest there.",
    "The rate fell from 5.000 to 3.000.",
  ]
}

test "a district that's lowest in the cut's area is told so, though another area has a lower one" {
  var county = roomy_county()
  county.districts[0].area_ids = Set.of([3])
  tab = open_results(county)
  tab.click("West Fire")
  expect tab.is_visible("West was 1.500 over its cap, and priority 1 is the lowest there.")
}

test "a single unit of room, and a single dollar of rounding or of loss elsewhere, are explained" {
  tab = open_results(tiny_county())
  expect tab.texts(css("#explanation b")) == ["$21", "−$1", "−$2", "$18"]
  expect tab.texts(css("#explanation small")) == [
    "Its rate was rounded down to 0.010 mills.",
    "West was 0.001 over its cap, and priority 1 is the lowest there.",
    "The rate fell from 0.010 to 0.009, and $1 of the loss was in other areas.",
    "0.009 mills on $2,000,000",
  ]
  tab.click("Parks")
  expect tab.has_text(css("#explanation .note"), "room for 0.001 mills")
}

test "a district whose cut cost less than a dollar isn't told that it had none" {
  var county = County { ..tiny_county(), cap: 13_000 }
  county.areas[0].value = 300
  county.districts = [examples.district(1, "Parks", :park, 4, 1, [1])]
  tab = open_results(county)
  expect tab.is_visible("The rate fell from 13.333 to 13.000.")
  expect tab.count(css("#explanation .note")) == 0
}

test "an explanation says in which cuts a protection held, and in which it gave way" {
  tab = open_results(east_and_west())
  tab.click("School")
  expect tab.texts(css("#explanation .link, #explanation .protection")) == [
    "Cut 1, in East",
    "Its protection held, so it gave nothing.",
    "Cut 2, in West",
    "Nothing unprotected was left in West, so its protected rate of 5.000 gave way.",
  ]
  tab.click("Fire")
  expect tab.texts(css("#explanation .link, #explanation .protection"))
    == ["Cut 1, in East", "Its protection held at 1.500."]
}

test "a district that's cut while a lower priority keeps its protected rate is told why" {
  tab = open_results(protected_example())
  tab.click("Hill Hospital")
  expect tab.is_visible(
    "Cedar Flat was 1.447 over its cap, and its lower priorities had nothing left above their protected rates."
  )
}

test "an explanation ends with what was given back, and leads to that step" {
  tab = open_results(giving(examples.alder_county()))
  tab.click("Lake Parks")
  expect tab.texts(css("#explanation b"))
    == ["$3,100,000", "−$1,240", "−$1,801,320", "−$1,297,440", "+$765,000", "$765,000"]
  expect tab.texts(css("#explanation small"))[5..] == [
    "The rate rose from 0.000 to 0.375.",
    "It was stopped by Cedar Flat, which is at its cap.",
    "0.375 mills on $2,040,000,000",
  ]
  expect tab.count(css("#explanation .note")) == 0
  whole = tab.bounding_box(css(".bar")).width
  expect (tab.bounding_box(css(".regained")).width / whole).to_fixed(2) == "0.25"
  tab.click(css("#explanation .link", text: "Given back"))
  expect tab.texts(css("[aria-current=step]")) == ["Giving back"]
}

test "a district that's given nothing back is told which area stopped it" {
  tab = open_results(giving(examples.alder_county()))
  tab.click("Hill Hospital")
  expect tab.texts(css("#explanation .note"))
    == ["Nothing could be given back. It was stopped by Orchards, which is at its cap."]
}

test "an explanation has a line for bill rounding just if the rate changed" {
  tab = open_results(billed(uncut_county()))
  tab.click("School")
  expect tab.texts(css("#explanation b")) == ["$4,123,000", "−$3,000", "$4,120,000"]
  expect tab.texts(css("#explanation small"))
    == ["The rate went from 4.123 to 4.120.", "4.120 mills on $1,000,000,000"]
  tab.click("Fire")
  expect tab.texts(css("#explanation b")) == ["$2,000,400", "−$400", "$2,000,000"]
  expect tab.count(css(".bill-rounding")) == 0
}

test "a rate that's rounded up isn't said to be given back, and the cuts' room is as they left it" {
  tab = open_results(billed(school_and_parks(6_667)))
  tab.click("Parks")
  expect tab.texts(css("#explanation b")) == ["$3,000,000", "−$1,333,000", "+$3,000", "$1,670,000"]
  expect tab.texts(css(".bill-rounding small")) == ["The rate went from 1.667 to 1.670."]
  expect tab.has_text(
    css("#explanation .note"),
    "room for 0.500 mills of this rate. Before bill rounding, that much would fit in all",
  )
  expect tab.is_visible("$500,000 could be given back.")
}

test "an explanation tells giving back as it happened, and then why a half didn't go up" {
  tab = open_results(billed(giving(school_and_parks(6_665))))
  tab.click("Parks")
  expect tab.texts(css("#explanation small"))[2..] == [
    "The rate rose from 1.665 to 2.165.",
    "It was stopped by East, which was at its cap before bill rounding.",
    "The rate went from 2.165 to 2.160.",
    "It couldn't go up to 2.170, which would put East over its cap.",
    "2.160 mills on $1,000,000,000",
  ]
}

test "no district is rounded up past its request, and it's told so" {
  tab = open_results(billed(giving(examples.alder_county())))
  tab.click("Bayview Schools")
  expect tab.texts(css(".bill-rounding small, .bill-rounding b")) == [
    "The rate went from 5.287 to 5.280.",
    "It couldn't go up to 5.290, which is above its requested rate.",
    "−$23,170",
  ]
  tab.click("Rural Library")
  expect tab.texts(css("#explanation .note strong")) == ["Nothing could be given back."]
}

test "a rounded rate is explained even if that cost less than a dollar" {
  var county = billed(County { ..tiny_county(), cap: 13_003 })
  county.areas[0].value = 300
  county.districts = [examples.district(1, "Parks", :park, 4, 1, [1])]
  tab = open_results(county)
  expect tab.texts(css(".bill-rounding small, .bill-rounding b"))
    == ["The rate went from 13.003 to 13.000.", "$0"]
}

test "an explanation's bar shows nothing regained if rounding took all that was given back" {
  var county = billed(giving(fixtures.tied_county()))
  county.areas[1].own_cap = 4_996
  tab = open_results(county)
  tab.click("Parks")
  expect tab.texts(css("#explanation b"))[2..] == ["+$4,000", "−$4,000", "$0"]
  expect tab.count(css(".regained")) == 0
}
