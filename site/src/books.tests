import ./fixtures { small_county }

test "the totals are the ones worked by hand" {
  final = of(cuts.schedule(small_county()))
  expect (final.requested, final.levied, final.rounding, final.untaxed, final.lost_to_cuts)
    == (5_800_250, 4_683_500, 250, 0, 1_116_500)
  expect lost_by_cut(final.accounts[2], 2) == [0, 150_000]
}
