import test_tabs
import ./browsing { open_editor, open_results }
import ./county { County }
import ./examples
import ./fixtures { Sketch, billed, small_county }

fn read_rows(file: Str) -> List<List<Text>> {
  csv.rows(file.strip_prefix("\u{feff}") else panic("the mark is missing"), ',')
}

fn rows_for(county: County) -> List<List<Text>> { read_rows(to_csv(cuts.schedule(county))) }

test "the worksheet has each district's rates, and what each cut cost it" with test_tabs {
  tab = open_results(small_county())
  tab.click("Download as CSV")
  lines = read_rows(tab.downloads()[0].text()).map(row => row.join(","))
  expect lines[0].ends_with(
    "territory,Lost to cut 1 in Middle,Lost to cut 2 in North,Given back,Protected mills"
  )
  expect lines[1..] == [
    "Schools,1,600000000,6.000,6.000,3600000,3600000,0,0,0,0,0,0.000",
    "Parks,3,500000000,2.000,0.667,1000000,333500,0,0,666500,0,0,0.000",
    "Fire,2,300000000,3.000,2.500,900000,750000,0,0,0,150000,0,0.000",
    "Library,3,300000000,1.000,0.000,300250,0,250,0,200100,99900,0,0.000",
  ]
}

test "the download is named for its county, and marked as UTF-8" with test_tabs {
  set_time_limit(120s)
  tab = open_editor(examples.alder_county())
  tab.click("Give back unused room")
  tab.click("Round rates for the tax bill")
  tab.click("Final rates")
  tab.click("Download as CSV")
  file = tab.downloads()[0]
  expect file.name == "Alder County rates.csv" and file.body.starts_with([0xef, 0xbb, 0xbf])
  expect read_rows(file.text()).last() == [
    "Lake Parks", "4", "2040000000", "1.519", "0.380", "3100000", "775200", "1240", "0", "1801320",
    "1297440", "0", "0", "765000", "0.000", "10200",
  ]
}

test "each figure is under its own heading" {
  var county = small_county()
  county.districts[1].area_ids = Set()
  county.districts[1].protected_rate = 1_250
  rows = rows_for(county)
  expect List.filled_by(rows[0].size, column => "{rows[0][column]}: {rows[2][column]}") == [
    "District: Parks",
    "Priority: 3",
    "Tax base: 0",
    "Requested mills: 0.000",
    "Final mills: 0.000",
    "Requested: 1000000",
    "Levied: 0",
    "Lost to rounding: 0",
    "Lost for want of territory: 1000000",
    "Lost to cut 1 in North: 0",
    "Given back: 0",
    "Protected mills: 1.250",
  ]
}

test "the worksheet has the rates after giving back, and what was given" {
  rows = rows_for(fixtures.giving(fixtures.east_and_west()))
  expect rows[2].join(",")
    == "Fire,2,1000000000,3.000,1.700,3000000,1700000,0,0,1500000,0,200000,1.500"
}

test "bill rounding is the last column while rates are rounded, and a gain has no plus sign" {
  rows = rows_for(billed(fixtures.uncut_county()))
  expect rows[0].last() == "Bill rounding"
  expect rows[1..].map(row => row.join(",")) == [
    "School,1,1000000000,4.123,4.120,4123000,4120000,0,0,0,0.000,-3000",
    "Fire,1,1000000000,2.000,2.000,2000400,2000000,400,0,0,0.000,0",
    "Cemetery,1,1000000000,0.004,0.000,4000,0,0,0,0,0.000,-4000",
  ]
  expect rows_for(billed(fixtures.school_and_parks(6_667)))[2].join(",")
    == "Parks,2,1000000000,3.000,1.670,3000000,1670000,0,0,1333000,0,0,0.000,3000"
  expect not rows_for(examples.alder_county())[0].has("Bill rounding")
}

// The sum of a row's cells under the headings that begin with any of these.
fn sum_under(starts: [Str], headings: [Text], row: [Text]) -> Int {
  var sum = 0
  for at, heading in headings {
    if starts.any(start => heading.starts_with(start)) {
      sum += row[at].to_int() else panic("it's whole dollars")
    }
  }

  sum
}

test "every row fills the columns, and adds up to its request" (sketch: Sketch, gives_back: Bool) {
  for rounds_rates in [false, true] {
    rows = rows_for(County { ..sketch.county(), gives_back, rounds_rates })
    headings = rows[0]
    expect rows.size == sketch.districts.size + 1
    for row in rows[1..] {
      expect row.size == headings.size
      requested = row[headings.find("Requested") else panic("it has that column")]
      gains = sum_under(["Given back", "Bill rounding"], headings, row)
      expect requested == "{sum_under(["Levied", "Lost "], headings, row) - gains}"
    }
  }
}

test "a name can't run as a formula" {
  var county = small_county()
  county.districts[0].name = "=SUM(A1)"
  expect to_csv(cuts.schedule(county)).contains("'=SUM(A1)")
}

test "a comma or a quote in a name stays in its cell" {
  var county = small_county()
  county.districts[0].name = `Schools, "Old"`
  expect to_csv(cuts.schedule(county)).contains(`"Schools, ""Old""",`)
}
