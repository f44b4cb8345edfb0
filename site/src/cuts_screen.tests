import test_tabs { BrowserTab, css, open_tab, wait }
import ./browsing { open_county }
import ./county_file
import ./fixtures { billed, giving, school_and_parks, small_county }

with test_tabs

fn current(tab: BrowserTab) -> Text { tab.texts(css("[aria-current=step]")).join(",") }

test "each step lowers a district's rate in every area that it covers" {
  tab = open_county(small_county())
  expect tab.is_disabled("Previous cut")
  tab.click("Next cut")
  expect tab.texts(css(".is-cut strong")) == ["Middle"]
  expect tab.texts(css(".caption .total")) == ["9.333", "10.000", "6.667"]
  expect tab.texts(css(".removed span")) == ["−0.667", "−2.000", "−1.333"]
  expect tab.texts(css(".is-trimmed .name")) == ["Library", "Parks"]
  tab.click("Next cut")
  expect tab.texts(css(".caption .badge")) == ["At cap", "0.833 under", "3.333 under"]
  expect tab.texts(css(".territory .rate")) == ["0.000", "0.667", "2.500", "6.000"]
  expect tab.texts(css(".removed span")) == ["−0.833", "−0.833"]
  expect tab.is_disabled("Next cut")
  tab.click("Previous cut")
  expect current(tab) == "1. Middle"
}

test "Play goes to the last cut, and then from the beginning again" {
  tab = open_county(small_county())
  tab.click("Play")
  expect current(tab) == "1. Middle"
  wait(4s)
  expect current(tab) == "2. North"
  tab.click("Play")
  expect current(tab) == "Requests"
}

test "pausing, choosing a step or leaving the screen stops the playing" {
  tab = open_county(small_county())
  tab.click("Play")
  tab.click(each("Pause", "1. Middle", "Final rates"))
  wait(10s)
  tab.click("Cut by cut")
  expect current(tab) == "1. Middle"
}

test "a very long area name stays inside the row of steps" {
  var county = small_county()
  county.areas[1].name = each("Middle Township ", "M").repeat(150)
  tab = open_county(county)
  tab.resize(each(1400, 390), 900)
  expect not tab.overflows_horizontally(css(".timeline"))
  expect not tab.overflows_horizontally(css("html"))
}

test "bill rounding keeps the steps and their figures, and only the last one tells of it" {
  set_time_limit(120s)
  (county, east, parks) = each(
    (school_and_parks(6_667), "6.167", "1.667"),
    (giving(school_and_parks(6_662)), "6.662", "2.162"),
  )
  (off, on) = (open_county(county), open_tab("/", browser: "laptop"))
  on.store(:unsent, "county", county_file.write_county(billed(county)))
  on.reload()
  while not off.is_visible("See the final rates") {
    expect on.screen() == off.screen()
    for tab in [off, on] { tab.click(css(".buttons .primary")) }
  }

  expect on.texts(css(".caption .total")) == [east, "4.500"]
  expect on.texts(css(".territory .rate")) == [parks, "4.500"]
  told = "The rates are then rounded for the tax bill. "
  expect on.screen().contains(told) and on.screen().replace(told, "") == off.screen()
}

test "a county that needs no cuts is told at its only step that its rates are then rounded" {
  tab = open_county(billed(fixtures.uncut_county()))
  expect tab.texts(css(".story b")) == ["4.123", "2.000", "0.004"]
  expect tab.has_text(css(".note"), "The rates are then rounded for the tax bill.")
}
