import test_tabs { css }
import ./browsing { open_results }
import ./county { County }
import ./examples
import ./fixtures { billed, giving, roomy_county, school_and_parks, small_county, tiny_county }

with test_tabs

test "the district that lost most is explained first" {
  tab = open_results(small_county())
  expect tab.texts(css("#explanation h2")) == ["Parks"]
  expect tab.texts(css("#explanation small")) == [
    "Middle was 2.000 over its cap, and priority 3 is the lowest there.",
    "The rate fell from 2.000 to 0.667, and $399,900 of the loss was in other areas.",
    "0.667 mills on $500,000,000",
  ]
  expect tab.has_text(css("#explanation .note"), "room for 0.833 mills")
  expect (tab.bounding_box(css(".kept")).width / tab.bounding_box(css(".bar")).width - 0.3335).abs()
    < 0.01
}

test "a district that's picked from a sorted table has its own losses listed" {
  tab = open_results(small_county())
  tab.click("Final mills")
  tab.click("Library")
  expect tab.texts(css("#explanation b")) == ["$300,250", "−$250", "−$200,100", "−$99,900", "$0"]
  whole = tab.bounding_box(css(".bar")).width
  expect tab.bounding_boxes(css(".lost")).map(it => (it.width / whole).to_fixed(2))
    == ["0.67", "0.33"]
  tab.click("Schools")
  expect tab.is_visible("No cut took anything from this district.")
}

test "an explanation's bar shows nothing regained if rounding took all that was given back" {
  var county = billed(giving(fixtures.tied_county()))
  county.areas[1].own_cap = 4_996
  tab = open_results(county)
  tab.click("Parks")
  expect tab.texts(css("#explanation b"))[2..] == ["+$4,000", "−$4,000", "$0"]
  expect tab.count(css(".regained")) == 0
}

test "a district whose cut cost less than a dollar isn't told that it had none" {
  var county = County { ..tiny_county(), cap: 13_000 }
  county.areas[0].value = 300
  county.districts = [examples.district(1, "Parks", :park, 4, 1, [1])]
  tab = open_results(county)
  expect tab.is_visible("The rate fell from 13.333 to 13.000.")
  expect tab.count(css("#explanation .note")) == 0
}

test "a district that's given nothing back is told which area stopped it" {
  tab = open_results(giving(examples.alder_county()))
  tab.click("Hill Hospital")
  expect tab.texts(css("#explanation .note"))
    == ["Nothing could be given back. It was stopped by Orchards, which is at its cap."]
}

test "a district isn't offered more room than it lost" {
  tab = open_results(roomy_county())
  tab.click("Parks")
  expect tab.texts(css("#explanation .note strong"))
    == ["Later cuts left room for 2.000 mills of this rate."]
  expect tab.texts(css("#explanation small"))[..2] == [
    "Center was 2.000 over its cap, and priority 2 is the lowest there.",
    "The rate fell from 5.000 to 3.000.",
  ]
}

test "a rate that's rounded up isn't said to be given back, and the cuts' room is as they left it" {
  tab = open_results(billed(school_and_parks(6_667)))
  tab.click("Parks")
  expect tab.texts(css("#explanation b")) == ["$3,000,000", "−$1,333,000", "+$3,000", "$1,670,000"]
  expect tab.texts(css(".bill-rounding small")) == ["The rate went from 1.667 to 1.670."]
  expect tab.has_text(
    css("#explanation .note"),
    "room for 0.500 mills of this rate. Before bill rounding, that much would fit in all",
  )
  expect tab.is_visible("$500,000 could be given back.")
}
