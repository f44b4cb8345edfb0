import ./fixtures { small_county }

expect rate_for(1_000, 3_000_000) == 333
expect rate_for(2_000, 3_000_000) == 666
expect rate_for(1_000, 0) == 0
expect revenue(333, 3_500_000) == 1_165
expect revenue(rate_for(max_request, 1), 1) == max_request

test "a request is spread over the district's whole territory" {
  expect small_county().requested_rates() == [6_000, 2_000, 3_000, 1_000]
}

test "an area pays the districts that cover it, up to its own cap if it has one" {
  county = small_county()
  rates = county.requested_rates()
  expect county.areas.map(area => county.total_rate(area, rates)) == [10_000, 12_000, 8_000]
  expect county.areas.map(area => county.excess(area, rates)) == [1_500, 2_000, -2_000]
}
