import ./county { Cap, District, EnteredRate, Priority }
import ./examples { district }
import ./fixtures { Sketch, round_county }

// A district of the first area, which requests 9.000 there.
fn local(id: Int, priority: Priority, protected_rate: EnteredRate = 0) -> District {
  district(id, "District {id}", :other, 9_000_000, priority, [1], protected_rate: protected_rate)
}

fn in_town(cap: Cap, districts: [District], rates: [Int]) -> List<Int> {
  county = round_county([("Town", cap)], districts)
  rounded(county, county.requested_rates(), rates)
}

test "a rate goes to the nearest hundredth, and a half goes up" {
  (rate, billed) =
    each((0, 0), (4, 0), (1_660, 1_660), (1_664, 1_660), (1_665, 1_670), (999, 1_000))
  expect in_town(10_000, [local(1, 1)], [rate]) == [billed]
}

test "a rate goes up as far as its area's cap, and goes down if it would pass it" {
  (cap, billed) = each((1_670, 1_670), (1_669, 1_660))
  expect in_town(cap, [local(1, 1)], [1_669]) == [billed]
}

test "a rate goes up as far as its requested rate, and goes down if it would pass it" {
  (request, billed) = each((4_130_000, 4_130), (4_129_999, 4_120))
  expect in_town(10_000, [District { ..local(1, 1), request }], [4_127]) == [billed]
}

test "a rate needs room in each of its areas, and only in those" {
  county = round_county(
    [("East", 9_000), ("West", 2_007)],
    [district(1, "School", :school, 9_000_000, 1, [1, 2]), local(2, 2)],
  )
  expect rounded(county, county.requested_rates(), [2_007, 1_005]) == [2_000, 1_010]
}

test "a rate can go up into the room that a later one frees by going down" {
  expect in_town(6_000, [local(1, 1), local(2, 2)], [4_007, 1_993]) == [4_010, 1_990]
}

test "room for one goes to the higher priority, even if the other is nearer" {
  expect in_town(6_004, [local(1, 2), local(2, 1)], [1_999, 4_005]) == [1_990, 4_010]
}

test "room for one goes first to a district that would end below its protected rate" {
  expect in_town(6_000, [local(1, 1), local(2, 2, protected_rate: 1_991)], [4_005, 1_995])
    == [4_000, 2_000]
  expect in_town(6_000, [local(1, 1), local(2, 2, protected_rate: 1_990)], [4_005, 1_995])
    == [4_010, 1_990]
}

test "within a priority the nearest goes up, and in a tie the first gives way" {
  expect in_town(6_001, [local(1, 1), local(2, 1)], [4_006, 1_995]) == [4_010, 1_990]
  expect in_town(6_000, [local(1, 1), local(2, 1)], [4_005, 1_995]) == [4_000, 2_000]
}

test "a protected rate goes down to its nearest hundredth like any other" {
  expect in_town(10_000, [local(1, 1, protected_rate: 1_234)], [1_234]) == [1_230]
}

// Each area here has under two hundredths of room, so that districts often compete for it.
test "the rates are what a slow, plain model gives" (sketch: Sketch, kept: [u8; 6], room: [u8; 4]) {
  var county = sketch.county()
  requested = county.requested_rates()
  rates = List.filled_by(6, i => max(requested[i] - kept[i] % 32, 0))
  for at in 0..4 {
    county.areas[at].own_cap = Cap(county.total_rate(county.areas[at], rates) + room[at] % 20)
  }

  expect rounded(county, requested, rates) == round_plainly(county, requested, rates)
}

fn round_plainly(county: County, requested: [Int], rates: [Int]) -> List<Int> {
  var billed = rates.map(rate => rate / 10 * 10)
  for is_first_pass in [true, false] {
    for priority in 1..=3 {
      for last_digit in [9, 8, 7, 6, 5] {
        for i, one in reverse county.districts {
          is_unprotected = rates[i] - last_digit >= one.protected_rate
          if is_unprotected == is_first_pass or one.priority != priority { continue }
          if rates[i] % 10 != last_digit { continue }
          billed[i] += 10
          is_over = county.areas.any(area => county.excess(area, billed) > 0)
          if is_over or billed[i] > requested[i] { billed[i] -= 10 }
        }
      }
    }
  }

  billed
}
