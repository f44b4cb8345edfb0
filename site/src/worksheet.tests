import test_tabs
import ./browsing { open_county }
import ./fixtures { small_county }

test "the worksheet has each district's rates, and what each cut cost it" with test_tabs {
  tab = open_county(small_county())
  tab.click("Final rates")
  tab.click("Download as CSV")
  lines =
    tab.downloads()[0].text().replace("\"", "").replace("\r", "").lines().map(line => "{line}")
  expect lines[0].ends_with("territory,Lost to cut 1 in Middle,Lost to cut 2 in North")
  expect lines[1..] == [
    "Schools,1,600000000,6.000,6.000,3600000,3600000,0,0,0,0",
    "Parks,3,500000000,2.000,0.667,1000000,333500,0,0,666500,0",
    "Fire,2,300000000,3.000,2.500,900000,750000,0,0,0,150000",
    "Library,3,300000000,1.000,0.000,300250,0,250,0,200100,99900",
  ]
}

test "a name can't run as a formula" {
  var county = small_county()
  county.districts[0].name = "=SUM(A1)"
  expect to_csv(cuts.schedule(county)).contains("'=SUM(A1)")
}
