import test_tabs { css }
import ./browsing { column, headings, open_editor }
import ./fixtures { small_county }

with test_tabs

test "each district is listed with its territory, its request and both rates" {
  tab = open_editor(small_county())
  expect headings(tab, ".districts")
    == ["District", "Request", "Requested mills", "Final mills", "Protected mills"]
  expect tab.texts(css(".covers"))[..2] == ["The whole county", "Middle, South"]
  expect column(tab, ".districts", "Request")
    == ["$3,600,000", "$1,000,000", "$900,000", "$300,250"]
  expect column(tab, ".districts", "Requested mills") == ["6.000", "2.000", "3.000", "1.000"]
  expect column(tab, ".districts", "Final mills") == ["6.000", "0.667", "2.500", "0.000"]
}
