import ./fixtures { small_county }

test "a district that's cut twice has both losses, and what rounding cost it" {
  library = account(cuts.schedule(small_county()), 3, 2)
  expect (library.requested_rate, library.rate, library.rounding, library.levied)
    == (1_000, 0, 250, 0)
  expect library.losses.map(loss => "{loss.cut} {loss.area.name} {loss.dollars}")
    == ["1 Middle 200100", "2 North 99900"]
}

test "a cut costs a district its revenue in areas that were never over their cap" {
  parks = account(cuts.schedule(small_county()), 1, 2)
  expect (parks.levied, parks.lost_to_cuts(), parks.losses.size) == (333_500, 666_500, 1)
}

test "an account leaves out the cuts that haven't been made yet" {
  schedule = cuts.schedule(small_county())
  expect all(schedule, 1).map(it => it.levied) == [3_600_000, 333_500, 900_000, 99_900]
}

test "a rate could be restored only as far as its tightest area allows" {
  // The second cut leaves Middle 0.833 under its cap, and North exactly at its own.
  schedule = cuts.schedule(small_county())
  expect [0, 1, 2, 3].map(at => room_to_restore(schedule, at)) == [0, 833, 0, 0]
}
