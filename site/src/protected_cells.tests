import test_tabs { css }
import ./browsing { column, open_county }
import ./fixtures { east_and_west, giving, sharing_county, squeezed_county }

with test_tabs

test "both tables show protected rates, and don't mark a district that only asked for less" {
  (screen, table, number) =
    each(("Districts and rules", ".districts", 5), ("Final rates", ".rates", 4))
  tab = open_county(sharing_county())
  tab.click(screen)
  expect column(tab, table, number) == ["5.000", "1.000", "None"]
  expect tab.count(css(".below")) == 0
}

test "both tables mark just the districts that end cut below their protected rates" {
  set_time_limit(120s)
  (county, marked) = each(
    (squeezed_county(), [false, true, true]),
    (east_and_west(), [true, false, true]),
    (giving(east_and_west()), [true, false, false]),
  )
  tab = open_county(county)
  for (screen, table) in [("Districts and rules", ".districts"), ("Final rates", ".rates")] {
    tab.click(screen)
    expect column(tab, table, 1).map(cell => cell.contains("Cut below its protected rate"))
      == marked
  }
}
