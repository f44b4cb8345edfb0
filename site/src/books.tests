import ./county { County }
import ./examples
import ./fixtures { Sketch, billed, school_and_parks, small_county }

test "the totals are the ones worked by hand" {
  final = of(cuts.schedule(small_county()))
  expect (final.requested, final.levied, final.lost_to_rounding, final.untaxed, final.lost_to_cuts)
    == (5_800_250, 4_683_500, 250, 0, 1_116_500)
  expect lost_by_cut(final.accounts[2], 2) == [0, 150_000]
}

test "the example gives back $765,000 if giving back is on, and loses as much to cuts either way" {
  off = cuts.schedule(examples.alder_county())
  on = cuts.schedule(fixtures.giving(examples.alder_county()))
  expect (of(off).given_back, of(off).levied) == (0, 38_184_870)
  expect (of(on).given_back, of(on).levied) == (765_000, 38_949_870)
  expect of(on).lost_to_cuts == of(off).lost_to_cuts
}

test "bill rounding is what the rounded rate gains or loses" {
  (cap, unrounded, rate, gain) =
    each((6_667, 1_667, 1_670, 3_000), (6_665, 1_665, 1_670, 5_000), (6_664, 1_664, 1_660, -4_000))
  final = of(cuts.schedule(billed(school_and_parks(cap))))
  expect final.accounts.map(it => (it.unrounded_rate, it.final_rate, it.bill_rounding))
    == [(4_500, 4_500, 0), (unrounded, rate, gain)]
  expect final.bill_rounding == gain
}

test "bill rounding changes no other gain or loss" (sketch: Sketch, gives_back: Bool) {
  off = cuts.schedule(County { ..sketch.county(), gives_back })
  on = cuts.schedule(billed(off.county))
  for at, account in of(on).accounts {
    was = of(off).accounts[at]
    expect account.final_rate % 10 == 0 and (account.final_rate - was.final_rate).abs() < 10
    expect account.levied - account.bill_rounding == was.levied
    expect Account { ..account, final_rate: was.final_rate, levied: was.levied, bill_rounding: 0 }
      == was
  }
}
