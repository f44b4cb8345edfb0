import test_tabs { BrowserTab, becomes_true, css, open_tab }
import ./browsing { final_rates, labeled_figures, open_county, open_editor }
import ./county { Area, County, District, max_districts, max_request }
import ./examples
import ./fixtures { dense_county, largest_county, small_county }

with test_tabs

test "Undo brings back a deleted area, with its place in each district" {
  tab = open_editor(small_county())
  tab.click("Edit Middle")
  tab.click("Delete")
  tab.click("Undo")
  expect final_rates(tab) == ["6.000", "0.667", "2.500", "0.000"]
  expect tab.is_disabled("Undo")
  tab.click("Redo")
  tab.reload()
  expect tab.texts(css(".caption strong")) == ["North", "South"]
}

test "saving a form untouched leaves nothing to undo" {
  tab = open_editor(small_county())
  tab.click("Edit Fire")
  tab.click("Save")
  expect tab.is_disabled("Undo")
}

test "a change in one tab is kept by another's open form, and isn't that tab's to undo" {
  set_time_limit(120s)
  first = open_editor(small_county())
  first.click("Raise the cap by 0.250")
  first.click("Edit South")
  first.type("Name", "Downtown")
  second = open_tab("/")
  second.click("Districts and rules")
  second.click("Raise the cap by 0.250")
  first.click("Save")
  expect second.is_visible("Edit Downtown")
  first.click("Undo")
  expect first.texts(css(".dial b")) == ["10.500"] and first.is_disabled("Undo")
}

test "the arrow keys step through the cuts, and stop at the ends" {
  tab = open_county(small_county())
  tab.click("Next cut")
  for _ in 0..3 { tab.press("right") }
  expect tab.is_visible("Cut 2 of 2")
  tab.press("left")
  expect tab.is_visible("Cut 1 of 2")
}

test "an arrow that moves between the screens doesn't step too" {
  tab = open_editor(small_county())
  tab.press("right")
  expect tab.is_visible("Requests become rates")
}

test "Undo by its key stops the playing, and starts the cuts over" {
  tab = open_editor(small_county())
  tab.click("Lower the cap by 0.250")
  tab.click("Cut by cut")
  tab.click("Play")
  tab.press("ctrl+z")
  expect tab.is_visible("Requests become rates") and tab.is_visible("Play")
  expect tab.texts(css(".caption small"))[1] == "cap 10.000"
}

test "every screen fits a phone, and so does the example's whole chart" {
  set_time_limit(120s)
  tab = open_tab("/")
  tab.resize(390, 800)
  expect not tab.overflows_horizontally(css("#chart"))
  expect tab.bounding_boxes(css(".area")).all(box => box.width > 40.0)
  for screen in Screen.all {
    tab.click(screen.label)
    expect not tab.overflows_horizontally(css("html"))
  }
}

test "each figure in every table has its label or its heading, from 320 pixels up" {
  set_time_limit(300s)
  (screen, table) = each(
    ("Districts and rules", ".districts"),
    ("Districts and rules", ".areas"),
    ("Final rates", ".rates"),
    ("Final rates", ".area-totals"),
  )

  // With these, Final rates has every column that it can have.
  var county = fixtures.billed(small_county())
  county.districts[1].area_ids = Set()
  tab = open_county(county)
  tab.click(screen)
  headings = tab.texts(css("{table} th"))
  figures = tab.texts(css("{table} tr[aria-rowindex='2'] > td"))
  expected = List.filled_by(figures.size, at => "{headings[at]}: {figures[at]}")[1..]
  for width in 320..=1_408 by 32 {
    tab.resize(width, 800)
    expect (width, labeled_figures(tab, table, 1)) == (width, expected)
  }
}

test "the largest county's chart scrolls to the area that's cut" {
  set_time_limit(120s)
  tab = open_county(largest_county())
  tab.click("Next cut")
  frame = tab.bounding_box(css("#chart"))
  expect becomes_true(1s, () => tab.bounding_box(css(".is-cut")).overlaps(frame))
  expect not tab.bounding_box(css(".area:nth-child(2)")).overlaps(frame)
}

test "a wide chart scrolls to the first area that's given room back" {
  set_time_limit(120s)
  tied = fixtures.giving(fixtures.tied_county())
  others = List.filled_by(30, n => Area { id: 10 + n, name: "Area {n}", value: 1 })
  tab = open_county(County { ..tied, areas: others + tied.areas })
  tab.click("Giving back")
  frame = tab.bounding_box(css("#chart"))
  expect becomes_true(1s, () => tab.bounding_box(css(".added span")).overlaps(frame))
}

test "nothing that's clicked or typed at random makes the page panic" {
  set_time_limit(300s)
  tab = open_county(each(small_county(), fixtures.giving(fixtures.east_and_west())))
  tab.click(each("Districts and rules", "Cut by cut", "Final rates"))
  tab.run_random_steps(60)
}

test "a county that's full says why nothing can be added" {
  set_time_limit(120s)
  tab = open_editor(largest_county())
  expect tab.is_disabled("Add an area") and tab.is_disabled("Add a district")
  expect tab.is_visible("A county can have at most 200 areas.")
  expect tab.is_visible("A county can have at most 100 districts.")
}

test "a rate that's too large for a JavaScript number is still shown exactly" {
  var county = small_county()
  for edit area in county.areas { area.value = 1 }
  county.districts[0].request = 49_999_999_999
  tab = open_county(county)
  expect tab.texts(css(".story b"))[0] == "16666666666333.333"
  tab.click("Final rates")
  tab.click("Requested mills")
  expect final_rates(tab).sorted() == ["0.000", "0.000", "0.000", "8.500"]
}

test "a form says so if another tab has taken the last place for an area" {
  set_time_limit(120s)
  largest = largest_county()
  first = open_editor(County { ..largest, areas: largest.areas[1..], districts: [] })
  first.click("Add an area")
  first.type("Name", "East")
  first.type("Total assessed value", "1m")
  second = open_tab("/")
  second.click("Districts and rules")
  second.click("Add an area")
  second.type("Name", "West")
  second.type("Total assessed value", "1m")
  second.click("Save")
  first.click("Save")
  expect first.texts(css("#hint-name")) == ["A county can have at most 200 areas."]
  first.click("Cancel")
  first.click("Save a copy")
  saved = first.downloads()[0].text()
  expect saved.contains("West") and not saved.contains("East")
}

test "the largest total that an area can have is shown exactly, and so is its cut" {
  set_time_limit(120s)
  districts =
    List.filled_by(max_districts, id => examples.district(id, "D{id}", :fire, max_request, 1, [0]))
  areas: List<Area> = [Area { id: 0, name: "Speck", value: 1 }]
  tab = open_county(County { name: "Extreme", cap: 1_000, areas, districts })
  expect tab.texts(css(".caption .total")) == ["5000000000000000.000"]
  tab.click("Next cut")
  expect tab.is_visible("Speck sheds 4999999999999999.000 mills")
  tab.click("Final rates")
  expect tab.texts(css(".totals dd"))
    == ["$5,000,000,000,000", "$0", "$5,000,000,000,000", "$0", "$0"]
}

test "whatever scrolls can be scrolled there and back by the keyboard, on every screen" {
  set_time_limit(300s)
  (screen, frame, contents, there, back) = each(
    ("Districts and rules", ".districts", "table", "down", "up"),
    ("Districts and rules", ".areas", "table", "down", "up"),
    ("Cut by cut", "#chart", ".chart", "right", "left"),
    ("Final rates", ".rates", "table", "down", "up"),
    ("Final rates", ".area-totals", "table", "down", "up"),
  )
  tab = open_county(dense_county(20, 20))
  tab.resize(1400, 1000)
  tab.click(screen)
  tab.focus(css(frame))
  start = scrolled(tab, frame, contents)
  tab.press(there)
  expect becomes_true(2s, () => scrolled(tab, frame, contents) > start + 10.0)
  for _ in 0..2 { tab.press(back) }
  expect becomes_true(2s, () => scrolled(tab, frame, contents) < start + 1.0)
}

fn scrolled(tab: BrowserTab, frame: Str, contents: Str) -> F64 {
  (outer, inner) = (tab.bounding_box(css(frame)), tab.bounding_box(css("{frame} {contents}")))
  (outer.x - inner.x) + (outer.y - inner.y)
}

test "Undo turns the switch off under the screens that show what it gave back" {
  set_time_limit(120s)
  tab = open_editor(fixtures.tied_county())
  tab.click("Give back unused room")
  tab.click("Cut by cut")
  tab.click("Giving back")
  tab.press("ctrl+z")
  expect tab.texts(css(".timeline button")) == ["Requests", "1. A", "2. B"]
  tab.click("Redo")
  expect final_rates(tab) == ["4.000", "1.000"]
  tab.click("Parks")
  tab.click("Undo")
  expect final_rates(tab) == ["4.000", "0.000"] and tab.is_visible("Mills after cuts")
  expect tab.is_visible("$1,000,000 could be given back.")
}

test "Undo takes bill rounding out from under a table that's sorted by it" {
  set_time_limit(120s)
  tab = open_editor(fixtures.school_and_parks(6_664))
  tab.click("Round rates for the tax bill")
  tab.click("Final rates")
  tab.click(css(".rates th button", text: "Bill rounding"))
  expect final_rates(tab) == ["1.660", "4.500"]
  tab.click("Undo")
  expect final_rates(tab).sorted() == ["1.664", "4.500"]
  expect not tab.screen().lower_ascii().contains("bill rounding")
}

test "the largest request's bill rounding is shown exactly" {
  areas = List.filled_by(50, id => Area { id, name: "Area {id}", value: 999_999_999_999 })
  districts: List<District> = [
    examples.district(0, "Fire", :fire, max_request, 1, areas.map(area => area.id)),
  ]
  tab = open_county(County { name: "Rich", cap: 999, areas, districts, rounds_rates: true })
  expect final_rates(tab) == ["0.990"]
  expect tab.texts(css(".totals dd"))
    == ["$50,000,000,000", "$1", "$50,000,000", "$0", "−$450,000,000", "$49,499,999,999"]
}

test "Undo and Redo have keys, and a new change leaves nothing to redo" {
  tab = open_editor(examples.alder_county())
  tab.click("Raise the cap by 0.250")
  tab.press("ctrl+z")
  expect tab.texts(css(".dial b")) == ["10.000"]
  tab.press("ctrl+shift+z")
  expect tab.texts(css(".dial b")) == ["10.250"]
  tab.press("ctrl+z")
  expect tab.is_enabled("Redo")
  tab.click("Lower the cap by 0.250")
  expect tab.texts(css(".dial b")) == ["9.750"] and tab.is_disabled("Redo")
}

test "Undo goes back 200 changes, and no further" {
  set_time_limit(300s)
  tab = open_editor(examples.alder_county())
  for _ in 0..201 { tab.click("Raise the cap by 0.250") }
  expect tab.texts(css(".dial b")) == ["60.250"]
  for _ in 0..200 { tab.click("Undo") }
  expect tab.texts(css(".dial b")) == ["10.250"] and tab.is_disabled("Undo")
}

test "the highest cap and the lowest priority leave nothing to raise, and no cut to step to" {
  tab = open_editor(County {
    name: "Edge County",
    cap: 999_750,
    areas: [Area { id: 1, name: "Town", value: 1_000_000_000 }],
    districts: [
      examples.district(1, "School", :school, 4_000_000, 1, [1]),
      examples.district(2, "Parks", :park, 1_000_000, 20, [1]),
    ],
  })

  tab.click("Raise the cap by 0.250")
  expect tab.texts(css(".dial b")) == ["1000.000"] and tab.is_disabled("Raise the cap by 0.250")
  expect tab.is_visible("No cuts are needed.") and tab.count(css(".rung")) == 20
  tab.click("Cut by cut")
  expect tab.texts(css(".timeline button")) == ["Requests"]
  expect tab.is_disabled("Play") and tab.is_disabled("Next cut")
}
