import test_tabs { css }
import ./browsing { open_results }
import ./county { County }
import ./examples
import ./fixtures {
  billed, east_and_west, giving, protected_example, roomy_county, school_and_parks, small_county,
  tiny_county, uncut_county,
}

with test_tabs

test "a single unit of room, and a single dollar of rounding or of loss elsewhere, are explained" {
  tab = open_results(tiny_county())
  expect tab.texts(css("#explanation b")) == ["$21", "−$1", "−$2", "$18"]
  expect tab.texts(css("#explanation small")) == [
    "Its rate was rounded down to 0.010 mills.",
    "West was 0.001 over its cap, and priority 1 is the lowest there.",
    "The rate fell from 0.010 to 0.009, and $1 of the loss was in other areas.",
    "0.009 mills on $2,000,000",
  ]
  tab.click("Parks")
  expect tab.has_text(css("#explanation .note"), "room for 0.001 mills")
}

test "a lower priority that an earlier cut emptied still counts as exhausted" {
  // The cut in Middle takes all of priority 3, so the one in North begins with Fire.
  tab = open_results(County { ..small_county(), cap: 9_000 })
  tab.click("Fire")
  expect tab.texts(css("#explanation small"))[..2] == [
    "North was 0.500 over its cap, and its lower priorities were exhausted.",
    "The rate fell from 3.000 to 2.500, and $100,000 of the loss was in other areas.",
  ]
  expect tab.count(css("#explanation .note")) == 0
}

test "a district that's lowest in the cut's area is told so, though another area has a lower one" {
  var county = roomy_county()
  county.districts[0].area_ids = Set.of([3])
  tab = open_results(county)
  tab.click("West Fire")
  expect tab.is_visible("West was 1.500 over its cap, and priority 1 is the lowest there.")
}

test "a district that's cut while a lower priority keeps its protected rate is told why" {
  tab = open_results(protected_example())
  tab.click("Hill Hospital")
  expect tab.is_visible(
    "Cedar Flat was 1.447 over its cap, and its lower priorities had nothing left above their protected rates."
  )
}

test "an explanation says in which cuts a protection held, and in which it gave way" {
  tab = open_results(east_and_west())
  tab.click("School")
  expect tab.texts(css("#explanation .link, #explanation .protection")) == [
    "Cut 1, in East",
    "Its protection held, so it gave nothing.",
    "Cut 2, in West",
    "Nothing unprotected was left in West, so its protected rate of 5.000 gave way.",
  ]
  tab.click("Fire")
  expect tab.texts(css("#explanation .link, #explanation .protection"))
    == ["Cut 1, in East", "Its protection held at 1.500."]
}

test "an explanation ends with what was given back, and leads to that step" {
  tab = open_results(giving(examples.alder_county()))
  tab.click("Lake Parks")
  expect tab.texts(css("#explanation b"))
    == ["$3,100,000", "−$1,240", "−$1,801,320", "−$1,297,440", "+$765,000", "$765,000"]
  expect tab.texts(css("#explanation small"))[5..] == [
    "The rate rose from 0.000 to 0.375.",
    "It was stopped by Cedar Flat, which is at its cap.",
    "0.375 mills on $2,040,000,000",
  ]
  expect tab.count(css("#explanation .note")) == 0
  whole = tab.bounding_box(css(".bar")).width
  expect (tab.bounding_box(css(".regained")).width / whole).to_fixed(2) == "0.25"
  tab.click(css("#explanation .link", text: "Given back"))
  expect tab.texts(css("[aria-current=step]")) == ["Giving back"]
}

test "an explanation has a line for bill rounding just if the rate changed" {
  tab = open_results(billed(uncut_county()))
  tab.click("School")
  expect tab.texts(css("#explanation b")) == ["$4,123,000", "−$3,000", "$4,120,000"]
  expect tab.texts(css("#explanation small"))
    == ["The rate went from 4.123 to 4.120.", "4.120 mills on $1,000,000,000"]
  tab.click("Fire")
  expect tab.texts(css("#explanation b")) == ["$2,000,400", "−$400", "$2,000,000"]
  expect tab.count(css(".bill-rounding")) == 0
}

test "an explanation tells giving back as it happened, and then why a half didn't go up" {
  tab = open_results(billed(giving(school_and_parks(6_665))))
  tab.click("Parks")
  expect tab.texts(css("#explanation small"))[2..] == [
    "The rate rose from 1.665 to 2.165.",
    "It was stopped by East, which was at its cap before bill rounding.",
    "The rate went from 2.165 to 2.160.",
    "It couldn't go up to 2.170, which would put East over its cap.",
    "2.160 mills on $1,000,000,000",
  ]
}

test "no district is rounded up past its request, and it's told so" {
  tab = open_results(billed(giving(examples.alder_county())))
  tab.click("Bayview Schools")
  expect tab.texts(css(".bill-rounding small, .bill-rounding b")) == [
    "The rate went from 5.287 to 5.280.",
    "It couldn't go up to 5.290, which is above its requested rate.",
    "−$23,170",
  ]
  tab.click("Rural Library")
  expect tab.texts(css("#explanation .note strong")) == ["Nothing could be given back."]
}

test "a rounded rate is explained even if that cost less than a dollar" {
  var county = billed(County { ..tiny_county(), cap: 13_003 })
  county.areas[0].value = 300
  county.districts = [examples.district(1, "Parks", :park, 4, 1, [1])]
  tab = open_results(county)
  expect tab.texts(css(".bill-rounding small, .bill-rounding b"))
    == ["The rate went from 13.003 to 13.000.", "$0"]
}
