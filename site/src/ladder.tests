test "the lowest priority shares a small cut, and the others give nothing" {
  expect trims(30, [500, 100, 200], [1, 3, 3]) == [0, 10, 20]
}

test "a cut that just exhausts one priority doesn't touch the next" {
  expect trims(300, [500, 100, 200], [1, 3, 3]) == [0, 100, 200]
}

test "a deep cut climbs past priorities that are exhausted, unused or absent from the area" {
  expect trims(190, [100, 600, 0, 300, 50], [20, 2, 5, 2, 1]) == [100, 60, 0, 30, 0]
}

test "a cap of nothing takes everything" { expect trims(12, [5, 7], [1, 2]) == [5, 7] }
