import ./fixtures { roomy_county, small_county }

test "a district that's cut twice has both losses, and what rounding cost it" {
  library = account(cuts.schedule(small_county()), 3)
  expect (library.requested_rate, library.final_rate, library.lost_to_rounding, library.levied)
    == (1_000, 0, 250, 0)
  expect library.losses.map(loss => "{loss.cut} {loss.area.name} {loss.dollars}")
    == ["1 Middle 200100", "2 North 99900"]
}

test "a cut costs a district its revenue in areas that were never over their cap" {
  parks = account(cuts.schedule(small_county()), 1)
  expect (parks.levied, parks.lost_to_cuts, parks.losses.size) == (333_500, 666_500, 1)
}

test "each district levies what its rate raises after the last cut" {
  schedule = cuts.schedule(small_county())
  expect all(schedule).map(it => it.levied) == [3_600_000, 333_500, 750_000, 0]
}

test "a cut that costs less than a dollar is still listed" {
  // On $300, both rates raise between $3 and $4.
  var county = County { ..roomy_county(), cap: 13_000 }
  county.areas[0].value = 300
  county.districts = [District { ..county.districts[0], request: 4 }]
  losses = account(cuts.schedule(county), 0).losses
  expect losses.map(loss => (loss.before, loss.after, loss.dollars)) == [(13_333, 13_000, 0)]
}

test "a rate could be restored only as far as its tightest area allows" {
  // The second cut leaves Middle 0.833 under its cap, and North exactly at its own.
  schedule = cuts.schedule(small_county())
  expect [0, 1, 2, 3].map(at => room_to_restore(schedule, at)) == [0, 833, 0, 0]
}

test "a rate could be restored no further than to what was requested" {
  schedule = cuts.schedule(roomy_county())
  expect [0, 1, 2].map(at => room_to_restore(schedule, at)) == [2_000, 0, 0]
}
