import test_tabs { BrowserTab, becomes_true, css }
import ./browsing { open_county, open_editor }
import ./fixtures { dense_county, small_county }

with test_tabs

test "the arrow keys step through the cuts, and stop at the ends" {
  tab = open_county(small_county())
  tab.click("Next cut")
  for _ in 0..3 { tab.press("right") }
  expect tab.is_visible("Cut 2 of 2")
  tab.press("left")
  expect tab.is_visible("Cut 1 of 2")
}

test "an arrow that moves between the screens doesn't step too" {
  tab = open_editor(small_county())
  tab.press("right")
  expect tab.is_visible("Requests become rates")
}

test "whatever scrolls can be scrolled there and back by the keyboard, on every screen" {
  set_time_limit(300s)
  (screen, frame, contents, there, back) = each(
    ("Districts and rules", ".districts", "table", "down", "up"),
    ("Districts and rules", ".areas", "table", "down", "up"),
    ("Cut by cut", "#chart", ".chart", "right", "left"),
    ("Final rates", ".rates", "table", "down", "up"),
    ("Final rates", ".area-totals", "table", "down", "up"),
  )
  tab = open_county(dense_county(20, 20))
  tab.resize(1400, 1000)
  tab.click(screen)
  tab.focus(css(frame))
  start = scrolled(tab, frame, contents)
  tab.press(there)
  expect becomes_true(2s, () => scrolled(tab, frame, contents) > start + 10.0)
  for _ in 0..2 { tab.press(back) }
  expect becomes_true(2s, () => scrolled(tab, frame, contents) < start + 1.0)
}

fn scrolled(tab: BrowserTab, frame: Str, contents: Str) -> F64 {
  (outer, inner) = (tab.bounding_box(css(frame)), tab.bounding_box(css("{frame} {contents}")))
  (outer.x - inner.x) + (outer.y - inner.y)
}
