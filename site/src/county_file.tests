import ./examples
import ./fixtures { small_county }

test "an area and a district may share a name" {
  text = json.encode(of(small_county())).replace("Parks", "North")
  expect read_county(text) succeeds
}

test "a file opens with the byte-order mark that Windows adds, or with null for no cap" {
  text = write_county(small_county()).replace(`"Middle"`, `"Middle","own_cap":null`)
  expect read_county("\u{feff}{text}\r\n") == small_county()
}

test "a file that the first version of the page saved still opens" {
  text = """
    \{"name":"Old","cap":9000,"areas":[\{"id":1,"name":"Town","value":500,"own_cap":70}],
    "districts":[\{"id":2,"name":"Fire","kind":"fire","request":6,"priority":3,"area_ids":[1]}]}
    """
  expect read_county(text) == County {
    name: "Old",
    cap: 9_000,
    areas: [Area { id: 1, name: "Town", value: 500, own_cap: 70 }],
    districts: [examples.district(2, "Fire", :fire, 6, 3, [1])],
  }
}

test "a file keeps protected rates and giving back, and one from before them has neither" {
  county = fixtures.giving(fixtures.protected_example())
  expect read_county(write_county(county)) == county
  older = write_county(county)
    .replace(`,"protected_rate":500`, "")
    .replace(`,"protected_rate":0`, "")
    .replace(`,"gives_back":true`, "")
  expect not older.contains("protected") and not older.contains("gives")
  expect read_county(older) == examples.alder_county()
  expect read_save(older) == of(examples.alder_county())
}

test "a file keeps bill rounding, and one from before it has it off" {
  county = fixtures.billed(fixtures.giving(small_county()))
  expect read_county(write_county(county)) == county
  older = write_county(county).replace(`,"rounds_rates":true`, "")
  expect not older.contains("rounds")
  expect read_county(older) == fixtures.giving(small_county())
  expect read_save(older) == of(fixtures.giving(small_county()))
}

test "a file is refused for its flaw" {
  (good, bad, reason) = each(
    (`"id":13`, `"id":12`, "two areas have the same id"),
    (`"id":22`, `"id":21`, "two districts have the same id"),
    ("[12,13]", "[12,14]", "Parks covers an area that isn't listed"),
    ("Small County", " ", "it has no name"),
    ("South", "", "an area has no name"),
    ("Fire", "\u{a0}", "a district has no name"),
    ("South", " north", "two areas have the same name"),
    ("Fire", "PARKS", "two districts have the same name"),
  )
  text = json.encode(of(small_county())).replace(good, bad)
  expect read_county(text) fails Flaw { reason: reason }
}

test "a whole number that's written with a point is refused, with the reason" {
  text = write_county(small_county()).replace("10000,", "10000.0,")
  expect (read_county(text).name catch flaw { flaw.reason }).contains("whole number")
}

test "a file with a protected rate that the form would refuse is refused too" {
  text = write_county(fixtures.protected_example())
  expect read_county(text.replace(":500}", each(":-1}", ":1000001}", ":0.5}"))) fails Flaw { .. }
}
