import ./examples
import ./fixtures { small_county }

test "the totals are the ones worked by hand" {
  final = of(cuts.schedule(small_county()))
  expect (final.requested, final.levied, final.rounding, final.untaxed, final.lost_to_cuts)
    == (5_800_250, 4_683_500, 250, 0, 1_116_500)
  expect lost_by_cut(final.accounts[2], 2) == [0, 150_000]
}

test "the example gives back $765,000 if its switch is on, and otherwise leaves that unclaimed" {
  off = cuts.schedule(examples.alder_county())
  on = cuts.schedule(fixtures.giving(examples.alder_county()))
  expect (of(off).given_back, unclaimed(off), of(off).levied) == (0, 765_000, 38_184_870)
  expect (of(on).given_back, unclaimed(on), of(on).levied) == (765_000, 0, 38_949_870)
  expect of(on).lost_to_cuts == of(off).lost_to_cuts
}
