import test_tabs { becomes_true, css }
import ./browsing { open_county, shows_area }
import ./county { Area, County }
import ./fixtures { dense_county, largest_county, small_county }

with test_tabs

test "the largest county's chart scrolls to the area that's cut" {
  set_time_limit(120s)
  tab = open_county(largest_county())
  tab.click("Next cut")
  frame = tab.bounding_box(css("#chart"))
  expect becomes_true(1s, () => tab.bounding_box(css(".is-cut")).overlaps(frame))
  expect not tab.bounding_box(css(".area:nth-child(2)")).overlaps(frame)
}

test "a wide chart scrolls to the first area that's given room back" {
  set_time_limit(120s)
  tied = fixtures.giving(fixtures.tied_county())
  others = List.filled_by(30, n => Area { id: 10 + n, name: "Area {n}", value: 1 })
  tab = open_county(County { ..tied, areas: others + tied.areas })
  tab.click("Giving back")
  frame = tab.bounding_box(css("#chart"))
  expect becomes_true(1s, () => tab.bounding_box(css(".added span")).overlaps(frame))
}

test "the arrow keys scroll a wide chart that has the focus" {
  set_time_limit(120s)
  tab = open_county(dense_county(14, 1))
  tab.resize(1400, 1000)
  expect not shows_area(tab, "Area 13")
  tab.focus(css("#chart"))
  for _ in 0..15 { tab.press("right") }
  expect becomes_true(2s, () => shows_area(tab, "Area 13"))
  expect tab.is_visible("Requests become rates")
}

test "the arrow keys still step from a chart that fits" {
  tab = open_county(small_county())
  tab.press_in(css("#chart"), "right")
  expect tab.is_visible("Cut 1 of 2")
}
