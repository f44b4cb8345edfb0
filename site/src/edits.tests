import ./fixtures { small_county }

test "a deleted area leaves its districts, so that a saved copy can be opened again" {
  expect without_area(small_county(), 12).districts[1].area_ids == Set.of([13])
}
