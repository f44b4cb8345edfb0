import ./fixtures { Sketch, small_county }

test "an area whose total falls by a single unit is followed too" {
  // Middle is 0.002 over, so Parks and Library give one unit each.
  var county = County { ..small_county(), cap: 11_998 }
  county.areas[0].own_cap = 9_999
  made = of_cut(cuts.schedule(county), 1)
  expect made.ripples.map(it => "{it.area.name} {it.fall} {it.outcome.name}")
    == ["North 1 cleared", "South 1 was_within"]
}

test "an area that was exactly at its cap wasn't over, and one that's left a unit over still is" {
  var county = small_county()
  county.areas[0].own_cap = 9_332
  county.areas[2].own_cap = 8_000
  expect of_cut(cuts.schedule(county), 1).ripples.map(it => it.outcome)
    == [:still_over, :was_within]
}

test "the stories of the cuts and the districts' accounts lose the same dollars" (sketch: Sketch) {
  schedule = cuts.schedule(sketch.county())
  var told = List.filled(schedule.county.districts.size, 0)
  for cut in 1..=schedule.cut_count() {
    made = of_cut(schedule, cut)
    for tier in made.tiers + made.protected_tiers {
      for trim in tier.trims { told[trim.at] += trim.dollars }
    }
  }

  expect told == accounts.all(schedule).map(it => it.lost_to_cuts)
}
