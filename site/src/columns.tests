const strip = Columns { from: 6, count: 3 }

expect [5, 6, 8, 9].map(at => strip.has(at)) == [false, true, true, false]
expect strip.column_of(8) == 2

test "a line that lies outside a strip has no part in it" {
  expect strip.stretch_of([]) is none
  expect strip.stretch_of([0, 5]) is none and strip.stretch_of([9, 12]) is none
}

test "a line comes in or goes on only if it has a stop beyond the strip" {
  (first, last, expected) = each(
    (7, 7, Stretch { first: 1, span: 1, comes_in: false, goes_on: false }),
    (6, 8, Stretch { first: 0, span: 3, comes_in: false, goes_on: false }),
    (5, 6, Stretch { first: 0, span: 1, comes_in: true, goes_on: false }),
    (8, 9, Stretch { first: 2, span: 1, comes_in: false, goes_on: true }),
    (0, 20, Stretch { first: 0, span: 3, comes_in: true, goes_on: true }),
  )
  expect strip.stretch_of([first, last]) == expected
}
