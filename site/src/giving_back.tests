import ./examples { district }
import ./fixtures {
  Sketch, east_and_west, giving, protected_example, round_county, three_areas, tied_county,
}

fn rates_given_back(county: County) -> List<Int> { cuts.schedule(giving(county)).final_rates }

test "in the example only Lake Parks rises, until Cedar Flat is at its cap" {
  off = cuts.schedule(examples.alder_county())
  on = cuts.schedule(giving(examples.alder_county()))
  expect off.final_rates == [5_287, 6_134, 2_213, 2_500, 2_875, 461, 530, 500, 0]
  expect on.final_rates == off.final_rates[..8] + [375]
  expect on.stops[8] == 5
}

test "there's nothing to give back in the example once Lake Parks is protected" {
  expect rates_given_back(protected_example()) == cuts.schedule(protected_example()).final_rates
}

test "a low priority gets its protected rate back before a high one gets more than its own" {
  expect rates_given_back(east_and_west()) == [4_500, 1_700, 800]
}

test "a district whose ask was trimmed asks again when another's is trimmed further" {
  expect rates_given_back(three_areas()) == [4_000, 1_500, 500]
}

test "a district is stopped by the first of its areas to fill, and not by one that fills later" {
  expect cuts.schedule(giving(three_areas())).stops == [2, 0, 1]
}

test "a district gets back no more than it requested, even if it's protected at more" {
  expect rates_given_back(tied_county()) == [4_000, 1_000]
  var county = fixtures.roomy_county()
  county.districts[0].protected_rate = 9_000
  county.districts[1].protected_rate = 9_000
  county.districts[2].protected_rate = 9_000
  expect rates_given_back(county) == [5_000, 1_500, 1_600]
}

test "of two equal asks, the first gives up the spare unit" {
  county = round_county(
    [("A", 5_000), ("B", 4_999)],
    [
      district(1, "Fire", :fire, 10_000_000, 1, [1, 2]),
      district(2, "Parks", :park, 1_000_000, 2, [1]),
      district(3, "Pools", :park, 1_000_000, 2, [1]),
    ],
  )
  expect rates_given_back(county) == [4_999, 0, 1]
}

// Few of these counties have room to give after their cuts, so this starts from a part of each
// rate.
test "what's given back is what a slow, plain model gives" (sketch: Sketch, kept: [u8; 6]) {
  county = sketch.county()
  schedule = cuts.schedule(county)
  requested = schedule.requested_rates()
  lowered = List.filled_by(6, i => schedule.final_rates[i] * kept[i] / 255)
  expect give_back(county, requested, lowered).rates == give_plainly(county, requested, lowered)
  expect rates_given_back(county) == give_plainly(county, requested, schedule.final_rates)
}

fn give_plainly(county: County, requested: [Int], cut: [Int]) -> List<Int> {
  var rates: List<Int> = cut
  for is_first_pass in [true, false] {
    for priority in 1..=3 {
      loop {
        var asks = List.filled(rates.size, 0)
        for i, one in county.districts {
          target = if is_first_pass { min(one.protected_rate, requested[i]) } else { requested[i] }
          is_blocked = county.areas.any(
            area => one.area_ids.has(area.id) and room_in(county, area, rates) == 0
          )
          if one.priority == priority and rates[i] < target and not is_blocked {
            asks[i] = target - rates[i]
          }
        }

        if asks.sum() == 0 { break }
        trim_plainly(county, rates, edit asks)
        for i, ask in asks { rates[i] += ask }
      }
    }
  }

  rates
}

fn inside(county: County, area: Area, amounts: [Int]) -> Int {
  var sum = 0
  for i, one in county.districts {
    if one.area_ids.has(area.id) { sum += amounts[i] }
  }

  sum
}

fn room_in(county: County, area: Area, rates: [Int]) -> Int {
  (area.own_cap else county.cap) - inside(county, area, rates)
}

// Takes a unit at a time from whichever ask is furthest short of its part.
fn trim_plainly(county: County, rates: [Int], edit asks: List<Int>) {
  loop {
    area =
      county.areas.min_by(it => room_in(county, it, rates) - inside(county, it, asks)) else return
    whole = inside(county, area, asks)
    amount = whole - room_in(county, area, rates)
    if amount <= 0 { return }
    before = copy asks
    members = [0, 1, 2, 3, 4, 5].filter(i => county.districts[i].area_ids.has(area.id))
    for _ in 0..amount {
      next = members.min_by(i => (before[i] - asks[i]) * whole - amount * before[i])
      asks[next else panic("somebody asks")] -= 1
    }
  }
}
