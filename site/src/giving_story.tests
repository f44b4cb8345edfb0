import test_tabs { css, wait }
import ./browsing { open_county }
import ./examples
import ./fixtures { giving, protected_example, three_areas, tied_county }

with test_tabs

test "giving back is one more step, which charts each rise and follows it into the areas" {
  tab = open_county(giving(examples.alder_county()))
  expect tab.texts(css(".timeline button"))
    == ["Requests", "1. Millbrook", "2. Cedar Flat", "3. Old Town", "4. Orchards", "Giving back"]
  tab.click("4. Orchards")
  expect tab.texts(css(".note")) == ["Every area is at or below its cap. Giving back is next."]
  expect tab.count(css(".added, .is-raised, .given")) == 0
  tab.click("Give back")
  expect tab.texts(css(".rises small, .rises b"))
    == ["0.000 → 0.375", "It was stopped by Cedar Flat, which is at its cap.", "+$765,000"]
  expect tab.texts(css(".ripples li > div")) == ["Millbrook", "Lakeside", "Fairview", "Cedar Flat"]
  expect tab.texts(css(".ripples .badge"))
    == ["1.164 under", "1.377 under", "0.530 under", "At cap"]
  expect tab.texts(css(".is-raised .name, .is-raised .rate")) == ["Lake Parks", "0.375"]
  expect tab.texts(css(".added span")) == ["+0.375", "+0.375", "+0.375", "+0.375"]
  expect tab.texts(css(".caption .total"))[5] == "10.000"
  expect tab.count(css(".is-cut, .is-trimmed, .removed span")) == 0
  expect tab.is_disabled("Next cut") and tab.is_visible("See the final rates")
}

test "the button reads Give back just when that's the next step" {
  tab = open_county(giving(examples.alder_county()))
  tab.click("3. Old Town")
  for label in ["Next cut", "Give back", "Next cut"] {
    expect tab.texts(css(".buttons .primary")) == [label]
    tab.press("right")
  }
}

test "there's no Giving back step if giving back is off, or nothing is given" {
  (county, last) =
    each((examples.alder_county(), "4. Orchards"), (giving(protected_example()), "3. Old Town"))
  tab = open_county(county)
  expect tab.texts(css(".timeline button")).last() == last
  tab.click(last)
  expect tab.is_disabled("Next cut") and tab.is_visible("See the final rates")
}

test "each rise names the area that stopped it, and an area rises by all of its districts' rises" {
  tab = open_county(giving(three_areas()))
  tab.click("Giving back")
  expect tab.texts(css(".rises small")) == [
    "0.000 → 1.500",
    "It was stopped by North, which is at its cap.",
    "0.000 → 0.500",
    "It was stopped by South, which is at its cap.",
  ]
  expect tab.texts(css(".ripples b")) == ["+2.000", "+0.500"]
  expect tab.texts(css(".caption .badge")) == ["At cap", "At cap", "At cap"]
}

test "Play goes on to giving back, where a district may get all of its requested rate" {
  tab = open_county(giving(tied_county()))
  tab.click("Play")
  wait(7s)
  expect tab.texts(css(".rises small")) == ["0.000 → 1.000", "It stopped at its requested rate."]
  expect tab.is_visible("Play")
}

test "the part of a block that was given back is drawn to scale" {
  tab = open_county(giving(fixtures.east_and_west()))
  tab.set_reduced_motion(true)
  tab.click("Giving back")
  mill = tab.bounding_box(css(".area:nth-child(2) .kind-school")).height / 4.5
  expect (tab.bounding_box(css(".kind-park .given")).height - 0.3 * mill).abs() < 1.0
}

test "rises are listed in the order that they began" {
  tab = open_county(giving(fixtures.east_and_west()))
  tab.click("Giving back")
  expect tab.texts(css(".rises small, .rises b")) == [
    "0.500 → 0.800",
    "It was below its protected rate, so it rose in the first pass.",
    "It was stopped by East, which is at its cap.",
    "+$300,000",
    "1.500 → 1.700",
    "It was stopped by East, which is at its cap.",
    "+$200,000",
  ]
}
