import ./fixtures { east_and_west, protected_example, sharing_county, squeezed_county }

fn fared(schedule: Schedule, cut: Size) -> List<Protection> {
  List.filled_by(schedule.county.districts.size, at => in_cut(schedule, at, cut))
}

test "a protection is untested by a cut that stops short of it" {
  expect fared(cuts.schedule(sharing_county()), 1) == [:untested, :untested, :untested]
}

test "a protection holds only in the cuts that reach it, in its own areas" {
  schedule = cuts.schedule(protected_example())
  expect [1, 2, 3].map(cut => in_cut(schedule, 8, cut)) == [:untested, :held, :untested]
}

test "a cut that goes into protected rates leaves the higher ones standing" {
  expect fared(cuts.schedule(squeezed_county()), 1) == [:held, :gave_way, :gave_way]
  schedule = cuts.schedule(east_and_west())
  expect fared(schedule, 1) == [:held, :held, :gave_way]
  expect fared(schedule, 2) == [:gave_way, :untested, :untested]
}
