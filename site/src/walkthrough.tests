// The example in README.md, step by step.
import test_tabs { css, open_tab }
import ./browsing { cells, column, final_rates, total }

with test_tabs

test "the example goes from its requests through four cuts, as README.md tells it" {
  tab = open_tab("/")
  expect tab.texts(css(".story li")).last() == "Lake Parks $3,100,000 ÷ $2,040,000,000 1.519"
  expect tab.texts(css(".caption"))[1..3]
    == ["Old Town 9.751 cap 8.000 1.751 over", "Millbrook 12.191 cap 10.000 2.191 over"]
  expect tab.texts(css(".note")) == ["7 areas are over the cap. Millbrook is next, at 2.191 over."]
  tab.click("Next cut")
  expect tab.texts(css(".story h2, .tier li > div"))
    == ["Millbrook sheds 2.191 mills", "Shore Parks 2.251 → 0.943", "Lake Parks 1.519 → 0.636"]
  ripples = tab.texts(css(".ripples li"))
  expect ripples.size == 5 and ripples.has("Lakeside No longer over −0.883")
  tab.click("Next cut")
  expect tab.texts(css(".story h2, .tier li > div")) == [
    "Cedar Flat sheds 1.247 mills",
    "Lake Parks 0.636 → 0.000",
    "Rural Library 0.921 → 0.636",
    "Hill Hospital 1.056 → 0.730",
  ]
  tab.click("Next cut")
  expect tab.texts(css(".story h2, .tier li > div"))
    == ["Old Town sheds 0.443 mills", "Shore Parks 0.943 → 0.500"]
  tab.click("Next cut")
  expect tab.texts(css(".story h2, .tier li > div"))
    == ["Orchards sheds 0.375 mills", "Rural Library 0.636 → 0.461", "Hill Hospital 0.730 → 0.530"]
  expect tab.texts(css(".caption"))[5] == "Cedar Flat 9.625 cap 10.000 0.375 under"
  expect tab.is_visible("See the final rates")
}

test "the example's final rates, and what the two switches do to them, are as README.md tells" {
  set_time_limit(120s)
  tab = open_tab("/")
  tab.click("Final rates")
  expect (total(tab, "Requested"), total(tab, "Levied")) == ("$47,300,000", "$38,184,870")
  expect column(tab, ".rates", "Final mills")[..5] == column(tab, ".rates", "Requested mills")[..5]
  shown: List<Text> = ["Requested mills", "Final mills", "Lost to cuts", "Levied"]
  for (district, figures) in [
    ("Rural Library", "0.921 0.461 $1,048,800 $1,051,080"),
    ("Hill Hospital", "1.056 0.530 $373,460 $376,300"),
    ("Shore Parks", "2.251 0.500 $4,587,620 $1,310,000"),
    ("Lake Parks", "1.519 0.000 $3,098,760 $0"),
  ] {
    expect cells(tab, ".rates", district, shown).join(" ") == figures
  }

  tab.click("Lake Parks")
  expect tab.texts(css("#explanation b"))
    == ["$3,100,000", "−$1,240", "−$1,801,320", "−$1,297,440", "$0"]
  tab.click("Districts and rules")
  tab.click("Give back unused room")
  expect final_rates(tab).last() == "0.375" and total(tab, "Given back") == "$765,000"
  tab.click("Districts and rules")
  tab.click("Round rates for the tax bill")
  expect final_rates(tab).last() == "0.380"
}
