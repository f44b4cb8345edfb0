// The page at the limits of what a county can hold.
import test_tabs { css, open_tab }
import ./browsing { final_rates, open_county, open_editor }
import ./county { Area, County, District, max_districts, max_request }
import ./examples
import ./fixtures { largest_county, small_county }

with test_tabs

test "a county that's full says why nothing can be added" {
  set_time_limit(120s)
  tab = open_editor(largest_county())
  expect tab.is_disabled("Add an area") and tab.is_disabled("Add a district")
  expect tab.is_visible("A county can have at most 200 areas.")
  expect tab.is_visible("A county can have at most 100 districts.")
}

test "a form says so if another tab has taken the last place for an area" {
  set_time_limit(120s)
  largest = largest_county()
  first = open_editor(County { ..largest, areas: largest.areas[1..], districts: [] })
  first.click("Add an area")
  first.type("Name", "East")
  first.type("Total assessed value", "1m")
  second = open_tab("/")
  second.click("Districts and rules")
  second.click("Add an area")
  second.type("Name", "West")
  second.type("Total assessed value", "1m")
  second.click("Save")
  first.click("Save")
  expect first.texts(css("#hint-name")) == ["A county can have at most 200 areas."]
  first.click("Cancel")
  first.click("Save a copy")
  saved = first.downloads()[0].text()
  expect saved.contains("West") and not saved.contains("East")
}

test "the highest cap and the lowest priority leave nothing to raise, and no cut to step to" {
  tab = open_editor(County {
    name: "Edge County",
    cap: 999_750,
    areas: [Area { id: 1, name: "Town", value: 1_000_000_000 }],
    districts: [
      examples.district(1, "School", :school, 4_000_000, 1, [1]),
      examples.district(2, "Parks", :park, 1_000_000, 20, [1]),
    ],
  })

  tab.click("Raise the cap by 0.250")
  expect tab.texts(css(".dial b")) == ["1000.000"] and tab.is_disabled("Raise the cap by 0.250")
  expect tab.is_visible("No cuts are needed.") and tab.count(css(".rung")) == 20
  tab.click("Cut by cut")
  expect tab.texts(css(".timeline button")) == ["Requests"]
  expect tab.is_disabled("Play") and tab.is_disabled("Next cut")
}

test "a rate that's too large for a JavaScript number is still shown exactly" {
  var county = small_county()
  for edit area in county.areas { area.value = 1 }
  county.districts[0].request = 49_999_999_999
  tab = open_county(county)
  expect tab.texts(css(".story b"))[0] == "16666666666333.333"
  tab.click("Final rates")
  tab.click("Requested mills")
  expect final_rates(tab).sorted() == ["0.000", "0.000", "0.000", "8.500"]
}

test "the largest total that an area can have is shown exactly, and so is its cut" {
  set_time_limit(120s)
  districts =
    List.filled_by(max_districts, id => examples.district(id, "D{id}", :fire, max_request, 1, [0]))
  areas: List<Area> = [Area { id: 0, name: "Speck", value: 1 }]
  tab = open_county(County { name: "Extreme", cap: 1_000, areas, districts })
  expect tab.texts(css(".caption .total")) == ["5000000000000000.000"]
  tab.click("Next cut")
  expect tab.is_visible("Speck sheds 4999999999999999.000 mills")
  tab.click("Final rates")
  expect tab.texts(css(".totals dd"))
    == ["$5,000,000,000,000", "$0", "$5,000,000,000,000", "$0", "$0"]
}

test "the largest request's bill rounding is shown exactly" {
  areas = List.filled_by(50, id => Area { id, name: "Area {id}", value: 999_999_999_999 })
  districts: List<District> = [
    examples.district(0, "Fire", :fire, max_request, 1, areas.map(area => area.id)),
  ]
  tab = open_county(County { name: "Rich", cap: 999, areas, districts, rounds_rates: true })
  expect final_rates(tab) == ["0.990"]
  expect tab.texts(css(".totals dd"))
    == ["$50,000,000,000", "$1", "$50,000,000", "$0", "−$450,000,000", "$49,499,999,999"]
}
