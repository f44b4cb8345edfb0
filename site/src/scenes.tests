import ./fixtures { small_county }

test "an outsized request stops setting the scale once it has been cut" {
  huge = [900_000, 0, 0, 0]
  expect top_of_scale(small_county(), huge, huge) == 900_000
  expect top_of_scale(small_county(), huge, [8_500, 0, 0, 0]) == 20_000
}
