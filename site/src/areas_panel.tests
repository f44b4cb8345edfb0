import test_tabs { css, role }
import ./browsing { cells, column, final_rates, headings, open_editor }
import ./examples
import ./fixtures { small_county }

with test_tabs

test "a new area is listed, and is still there after a reload" {
  tab = open_editor(small_county())
  tab.click("Add an area")
  tab.type("Name", " East ")
  tab.type("Total assessed value", "45.5m")
  tab.type("Its own cap", "7.25")
  tab.click("Save")
  tab.reload()
  tab.click("Districts and rules")
  expect headings(tab, ".areas") == ["Area", "Assessed value", "Cap in mills"]
  expect column(tab, ".areas", "Assessed value")
    == ["$100,000,000", "$200,000,000", "$300,000,000", "$45,500,000"]
  expect column(tab, ".areas", "Cap in mills")
    == ["Its own 8.500", "10.000", "10.000", "Its own 7.250"]
}

test "clearing an area's own cap gives it the county's, and changes the cuts" {
  tab = open_editor(small_county())
  tab.click("Edit North")
  expect tab.value("Its own cap") == "8.500"
  tab.type("Its own cap", "")
  tab.press("enter")
  expect final_rates(tab) == ["6.000", "0.667", "3.000", "0.333"]
}

test "a mistake is pointed out, and a form that's abandoned leaves no trace" {
  tab = open_editor(small_county())
  tab.click("Edit North")
  tab.type("Name", "Uptown")
  tab.type("Total assessed value", "lots")
  tab.click("Save")
  expect tab.texts(role(:alert)) == ["Enter whole dollars, from $1 to $1,000,000,000,000."]
  expect tab.is_focused("Total assessed value") and tab.value("Name") == "Uptown"
  tab.press("escape")
  tab.click("Edit North")
  expect tab.value("Total assessed value") == "100,000,000" and tab.count(role(:alert)) == 0
}

test "deleting an area spreads its districts' requests over what's left" {
  tab = open_editor(small_county())
  tab.click("Edit South")
  tab.click("Delete")
  tab.click("Final rates")
  expect column(tab, ".rates", "Requested mills") == ["12.000", "5.000", "3.000", "1.000"]
}

test "deleting all of a district's areas leaves it no rate, and its request a total of its own" {
  set_time_limit(120s)
  tab = open_editor(examples.alder_county())
  for area in ["Orchards", "Pinecrest"] {
    tab.click("Edit {area}")
    tab.click("Delete")
  }

  expect cells(tab, ".districts", "Ridge Fire Covers no area", ["Requested mills", "Final mills"])
    == ["0.000", "0.000"]
  tab.click("Final rates")
  expect tab.texts(css(".totals div")) == [
    "Requested $47,300,000",
    "Lost to rounding $6,940",
    "No territory to tax $1,150,000",
    "Lost to cuts $13,110,630",
    "Given back $0",
    "Levied $33,032,430",
  ]
}
