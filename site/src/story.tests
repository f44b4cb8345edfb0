import test_tabs { css }
import ./browsing { open_county }
import ./fixtures {
  dense_county, east_and_west, protected_example, small_county, squeezed_county, tied_county,
  tiny_county,
}

with test_tabs

test "the first step shows how each rate was worked out, and which area is next" {
  tab = open_county(small_county())
  expect tab.texts(css(".story small"))[2] == "$1,000,000 ÷ $500,000,000"
  expect tab.texts(css(".story b")) == ["6.000", "3.000", "2.000", "1.000"]
  expect tab.texts(css(".note")) == ["2 areas are over the cap. Middle is next, at 2.000 over."]
}

test "a shared cut is followed into the other areas" {
  tab = open_county(small_county())
  tab.click("Next cut")
  expect tab.is_visible("Middle sheds 2.000 mills")
  expect tab.texts(css(".tier h3")) == ["Priority 3 gives 2.000 of its 3.000, in proportion"]
  expect tab.texts(css(".tier small")) == ["2.000 → 0.667", "1.000 → 0.333"]
  expect tab.texts(css(".tier b")) == ["−$666,500", "−$200,100"]
  expect tab.texts(css(".ripples li > *"))
    == ["North", "0.833 over", "−0.667", "South", "Wasn't over", "−1.333"]
}

test "a cut that climbs shows the exhausted priority first" {
  tab = open_county(small_county())
  tab.click("2. North")
  expect tab.texts(css(".tier h3"))
    == ["Priority 3 gives all of its 0.333", "Priority 2 gives 0.500 of its 3.000"]
  expect tab.texts(css(".ripples li > *")) == ["Middle", "Wasn't over", "−0.833"]
  expect tab.is_visible("Every area is at or below its cap.")
}

test "an area that another's cut brings just to its cap needs no cut of its own" {
  var county = small_county()
  county.areas[0].own_cap = 9_333
  tab = open_county(county)
  tab.click("Next cut")
  expect tab.texts(css(".ripples .badge")) == ["No longer over", "Wasn't over"]
  expect tab.is_disabled("Next cut")
}

test "a priority that an earlier cut exhausted is said to have nothing left" {
  tab = open_county(County { ..small_county(), cap: 9_000 })
  tab.click("2. North")
  expect tab.texts(css(".tier h3"))[0] == "Priority 3 has nothing left to give"
}

test "a single unit and a single dollar are told, and an area at its cap isn't counted as over" {
  tab = open_county(tiny_county())
  expect tab.texts(css(".note")) == ["2 areas are over the cap. Center is next, at 0.001 over."]
  expect tab.texts(css(".caption .badge")) == ["0.001 over", "0.001 over", "At cap"]
  tab.click("Next cut")
  expect tab.texts(css(".tier h3, .tier b")) == ["Priority 2 gives 0.001 of its 0.010", "−$1"]
  expect tab.texts(css(".note")) == ["1 area is over the cap. West is next, at 0.001 over."]
  tab.click("Next cut")
  expect tab.texts(css(".ripples li > *")) == ["Center", "Wasn't over", "−0.001"]
  expect tab.texts(css(".removed span")) == ["−0.001", "−0.001"]
}

test "a priority that has a single unit, or keeps one, isn't said to have nothing or to give all" {
  expect fate_of(Tier { priority: 1, trims: [], had: 1, gave: 1 }) == "gives all of its 0.001"
  expect fate_of(Tier { priority: 1, trims: [], had: 2, gave: 1 }) == "gives 0.001 of its 0.002"
}

test "a cut names the areas that tied with its own, and no others" {
  tab = open_county(tied_county())
  tab.click("1. A")
  expect tab.texts(css(".tie")) == ["B tied with it. A is cut first because it was entered first."]
  tab.click("2. B")
  expect tab.count(css(".tie")) == 0
}

test "several areas that tie are all named" {
  tab = open_county(dense_county(4, 1))
  tab.click("Next cut")
  expect tab.has_text(css(".tie"), "Area 1, Area 2 and Area 3 tied with it. Area 0 is cut first")
}

test "a cut says what was unprotected, and when a protection held" {
  tab = open_county(protected_example())
  tab.click("1. Millbrook")
  expect tab.texts(css(".tier h3, .protection")) == [
    "Priority 4 gives 2.191 of its unprotected 3.270, in proportion",
    "It's protected at 0.500.",
  ]
  tab.click("2. Cedar Flat")
  expect tab.texts(css(".tier h3, .tier small"))[..4] == [
    "Priority 4 gives all of its unprotected 0.336",
    "0.836 → 0.500",
    "Its protection held at 0.500.",
    "Priority 3 gives 1.111 of its 1.977, in proportion",
  ]
  expect tab.count(css(".gives-way")) == 0
}

test "a cut that goes on into protected rates tells both parts, in order" {
  tab = open_county(squeezed_county())
  tab.click("Next cut")
  expect tab.texts(css(".tier h3, .protection, .tier b, .gives-way strong")) == [
    "Priority 3 gives all of its unprotected 0.750",
    "It's protected at 0.250.",
    "−$750,000",
    "Priority 2 gives all of its unprotected 0.500",
    "It's protected at 1.500.",
    "−$500,000",
    "Priority 1 gives all of its unprotected 1.000",
    "Its protection held at 4.000.",
    "−$1,000,000",
    "Nothing unprotected is left in Town.",
    "Priority 3 gives all of its protected 0.250",
    "Its protection gave way.",
    "−$250,000",
    "Priority 2 gives 0.500 of its protected 1.500",
    "Its protection gave way.",
    "−$500,000",
  ]
}

test "a protection is said to hold though its district gave nothing" {
  tab = open_county(east_and_west())
  tab.click("1. East")
  expect tab.texts(css(".tier h3, .protection"))[4..6]
    == ["Priority 1 has nothing unprotected to give", "Its protection held at 5.000."]
}
