import test_tabs { css }
import ./browsing { column, open_county }
import ./fixtures {
  billed, east_and_west, giving, school_and_parks, sharing_county, squeezed_county,
}

with test_tabs

test "both tables show protected rates, and don't mark a district that only asked for less" {
  (screen, table) = each(("Districts and rules", ".districts"), ("Final rates", ".rates"))
  tab = open_county(sharing_county())
  tab.click(screen)
  expect column(tab, table, "Protected mills") == ["5.000", "1.000", "None"]
  expect tab.count(css(".below")) == 0
}

test "both tables mark just the districts that end cut below their protected rates" {
  set_time_limit(120s)
  (county, marked) = each(
    (squeezed_county(), [false, true, true]),
    (east_and_west(), [true, false, true]),
    (giving(east_and_west()), [true, false, false]),
  )
  tab = open_county(county)
  for (screen, table) in [("Districts and rules", ".districts"), ("Final rates", ".rates")] {
    tab.click(screen)
    expect column(tab, table, "District").map(cell => cell.contains("Cut below its protected rate"))
      == marked
  }
}

test "a mark goes by the rounded rate, and doesn't blame a cut for what rounding did" {
  set_time_limit(120s)
  (cap, protected_rate, mark) = each(
    (6_664, 1_664, "Rounded below its protected rate"),
    (6_663, 1_664, "Cut below its protected rate"),
    (6_665, 1_670, ""),
  )

  // School is protected in full, so East's cut takes Parks as far as it has to.
  var county = billed(school_and_parks(cap))
  county.districts[0].protected_rate = 5_000
  county.districts[1].protected_rate = protected_rate
  tab = open_county(county)
  for (screen, table) in [("Districts and rules", ".districts"), ("Final rates", ".rates")] {
    tab.click(screen)
    parks = column(tab, table, "District")[1]
    expect parks.ends_with(mark) and parks.contains("below") == (mark != "")
  }
}
