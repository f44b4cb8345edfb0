import test_tabs { css, open_tab }
import ./browsing { labeled_figures, open_county }
import ./fixtures { small_county }

with test_tabs

test "every screen fits a phone, and so does the example's whole chart" {
  set_time_limit(120s)
  tab = open_tab("/")
  tab.resize(390, 800)
  expect not tab.overflows_horizontally(css("#chart"))
  expect tab.bounding_boxes(css(".area")).all(box => box.width > 40.0)
  for screen in Screen.all {
    tab.click(screen.label)
    expect not tab.overflows_horizontally(css("html"))
  }
}

test "each figure in every table has its label or its heading, from 320 pixels up" {
  set_time_limit(300s)
  (screen, table) = each(
    ("Districts and rules", ".districts"),
    ("Districts and rules", ".areas"),
    ("Final rates", ".rates"),
    ("Final rates", ".area-totals"),
  )

  // With these, Final rates has every column that it can have.
  var county = fixtures.billed(small_county())
  county.districts[1].area_ids = Set()
  tab = open_county(county)
  tab.click(screen)
  headings = tab.texts(css("{table} th"))
  figures = tab.texts(css("{table} tr[aria-rowindex='2'] > td"))
  expected = List.filled_by(figures.size, at => "{headings[at]}: {figures[at]}")[1..]
  for width in 320..=1_408 by 32 {
    tab.resize(width, 800)
    expect (width, labeled_figures(tab, table, 1)) == (width, expected)
  }
}

test "nothing that's clicked or typed at random makes the page panic" {
  set_time_limit(300s)
  tab = open_county(each(small_county(), fixtures.giving(fixtures.east_and_west())))
  tab.click(each("Districts and rules", "Cut by cut", "Final rates"))
  tab.run_random_steps(60)
}
