expect split(30, [100, 200]) == [10, 20]
expect split(7, [3, 0, 4]) == [3, 0, 4]

test "a spare unit goes to the largest remainder, and not to the largest weight" {
  // The exact parts are 4.2, 2.1 and 0.7.
  expect split(7, [60, 30, 10]) == [4, 2, 1]
}

test "equal remainders take their spare units in order" {
  expect split(2, [0, 5, 5, 5]) == [0, 1, 1, 0]
}

test "a product that's too large for an Int is still exact" {
  trillion = 1_000_000_000_000
  expect split(3 * trillion + 1, [4 * trillion, 8 * trillion]) == [trillion, 2 * trillion + 1]
}
