import ./county { Value }
import ./fixtures { largest_county, small_county }

expect read_dollars(" $1,250,000 ") == 1_250_000
expect read_dollars("1,250.00") == 1_250
expect read_dollars("750K") == 750_000
expect read_dollars("1.25 m") == 1_250_000
expect read_dollars(".5b") == 500_000_000
expect read_rate("5.9", :cap) == 5_900
expect read_rate("0", :cap) == 0
expect read_rate("1000", :cap) == 1_000_000

test "an amount is refused if reading it would take a guess or a rounding" {
  typed = each(
    "",
    "$",
    "m",
    ".k",
    "12.50",
    "1.2345k",
    "1,5m",
    "0,500m",
    "1234,567",
    "-5",
    "1e6",
    "1.2.3",
    "1.éék",
    "99999999999b",
  )
  expect read_dollars(typed) is none
}

test "a rate is refused, in its own field, if it's finer than a unit, out of range or has a comma" {
  typed = each("", "5.9001", "-1", "1000.001", "5,9", "1,000", "ten")
  field = each(Field.cap, Field.protected_rate)
  expect read_rate(typed, field) fails Problem { field: field, .. }
}

test "what the page writes reads back the same" (amount: Value, cap: Cap) {
  expect read_dollars(dollars(amount)) == amount
  expect read_rate(mills(cap), :cap) == cap
}

test "commas are taken just where the page itself would write them" {
  first = each("", "0", "00", "012", "1", "10", "100", "1000")
  typed = "{first},{each("", "5", "50", "000", "500", "5000", "500,0", "000,500")}"
  number = typed.replace(",", "").to_int() else 0
  expect read_dollars(typed) == if number.with_commas() == typed { some(number) } else { none }
}

test "no text makes reading panic" (typed: Text) { _ = read_dollars(typed) }

test "an entry that's saved untouched changes nothing" {
  county = small_county()
  for area in county.areas { expect of_area(area).to_area(county) == area }
  for one in county.districts { expect of_district(one).to_district(county) == one }
}

test "an area needs a name of its own, and some value" {
  county = small_county()
  entry = AreaEntry { id: 1, name: "East", value: "1" }
  expect AreaEntry { ..entry, name: each(" ", " north ") }.to_area(county) fails Problem {
    field: :name,
    ..,
  }

  expect AreaEntry { ..entry, value: each("0", "1001b") }.to_area(county) fails Problem {
    field: :amount,
    ..,
  }
}

test "an area that has gone since it was chosen is left out of a district" {
  entry = DistrictEntry { id: 1, name: "Port", request: "5", area_ids: Set.of([11, 99]) }
  expect entry.to_district(small_county()).area_ids == Set.of([11])
}

test "a county that's full takes a change, but nothing new" {
  county = largest_county()
  area = AreaEntry { ..of_area(county.areas[0]), name: "East" }
  expect area.saved_in(county).areas[0].name == "East"
  expect AreaEntry { ..area, id: -1, shown: none }.saved_in(county) fails Problem {
    field: :name,
    message: "A county can have at most 200 areas.",
  }

  district = DistrictEntry { ..of_district(county.districts[0]), name: "Port" }
  expect district.saved_in(county).districts[0].name == "Port"
  expect DistrictEntry { ..district, id: -1, shown: none }.saved_in(county) fails Problem {
    field: :name,
    message: "A county can have at most 100 districts.",
  }
}

test "the smallest and largest amounts are taken, and so is the lowest priority" {
  county = small_county()
  (value, request, expected) =
    each(("1", "0", (1, 0)), ("1000b", "50b", (1_000_000_000_000, 50_000_000_000)))
  area = AreaEntry { id: 1, name: "East", value }.to_area(county)
  entry = DistrictEntry { id: 1, name: "Port", request, priority: 20, area_ids: Set.of([11]) }
  district = entry.to_district(county)
  expect (Int(area.value), Int(district.request)) == expected and district.priority == 20
  expect DistrictEntry { ..entry, request: "50,000,000,001" }.to_district(county) fails Problem {
    field: :amount,
    ..,
  }
}

test "a form doesn't bring back what another tab has deleted" {
  county = small_county()
  expect of_area(county.areas[0]).saved_in(edits.without_area(county, 11)) fails Problem { .. }
  without_schools = edits.without_district(county, 21)
  expect of_district(county.districts[0]).saved_in(without_schools) fails Problem { .. }
}
