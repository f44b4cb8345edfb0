// Rounds the rates to the hundredths of a mill that a tax bill shows.
import ./county { Area, County }
import ./law { are_within_caps, are_within_requests, cannot_go_up, none_above, over_cap }

// A hundredth of a mill, in units.
pub const hundredth = 10

// What keeps a district from having a hundredth more.
pub type Obstacle = request | cap(Area)

// Every rate goes down first, so the room that this frees is there for those that go up.
pub fn rounded(county: County, requested: [Int], rates: [Int]) -> List<Int> {
  proved require are_within_requests(county, requested) and law.are_rates(county, rates)
  proved require none_above(rates, requested) and are_within_caps(county, rates)
  claim terminates
  claim never panics
  claim law.is_lawful_rounding(county, requested, rates, result)

  var billed = rates.map(rate => rate - rate % hundredth)
  prove every area in county.areas {
    over_cap(county, area, billed) <= over_cap(county, area, rates)
  }

  turns = in_turn(county, rates)
  for n, at in turns {
    // No area is ever over its cap on the way, and each rate that has had its turn is settled.
    invariant are_within_caps(county, billed)
    invariant every i in 0..rates.size { billed[i] % 10 == 0 and -10 < billed[i] - rates[i] <= 5 }
    invariant every k in 0..n {
      rates[turns[k]] - billed[turns[k]] < 5 or cannot_go_up(county, requested, billed, turns[k])
    }

    if rates[at] - billed[at] >= hundredth / 2 { billed = raised(county, requested, billed, at) }
  }

  billed
}

fn raised(county: County, requested: [Int], rates: [Int], at: Size) -> List<Int> {
  proved require are_within_requests(county, requested) and law.are_rates(county, rates)
  proved require none_above(rates, requested) and are_within_caps(county, rates) and at < rates.size
  claim never panics
  claim none_above(result, requested) and are_within_caps(county, result)
  claim if cannot_go_up(county, requested, rates, at) {
    identical(result, rates)
  } else {
    identical(result, rates.with_item_at(at, rates[at] + 10))
  }

  // Rates only rise here, so a district that couldn't go up at its turn never can.
  claim every i in 0..rates.size {
    if cannot_go_up(county, requested, rates, i) { cannot_go_up(county, requested, result, i) }
  }

  var after: List<Int> = rates
  if obstacle(county, requested, rates, at) is none { after[at] += hundredth }
  proof law.raising_one_rate(county, rates, at, 10)
  after
}

// The districts' positions, in the order that they're offered room.
fn in_turn(county: County, rates: [Int]) -> List<Size> {
  proved require law.are_rates(county, rates)
  claim never panics
  claim every at in result { at < rates.size }
  claim every i in 0..rates.size {
    any k in 0..result.size { result[k] == i }
  }

  List.filled_by(rates.size, at => Size(at)).sorted_by(at => turn_of(county, rates, at))
}

// Where there isn't room for all to go up, the lowest of these goes first.
fn turn_of(county: County, rates: [Int], at: Size) -> (Int, Int, Int, Int) {
  district = county.districts[at]
  remainder = rates[at] % hundredth
  pass = if rates[at] - remainder < district.protected_rate { 1 } else { 2 }
  (pass, district.priority, -remainder, -Int(at))
}

pub fn obstacle(county: County, requested: [Int], rates: [Int], at: Size) -> Obstacle? {
  require at < county.districts.size and requested.size == county.districts.size
  proved require are_within_requests(county, rates)
  claim never panics
  claim (result is not none) == cannot_go_up(county, requested, rates, at)
  claim (result is some(:request)) == (rates[at] + 10 > requested[at])
  claim if result is some(:cap(area)) {
    county.areas.has(area)
      and county.districts[at].area_ids.has(area.id)
      and over_cap(county, area, rates) + 10 > 0
  }

  if rates[at] + hundredth > requested[at] { return :request }
  for area in county.areas {
    if county.districts[at].covers(area) and county.excess(area, rates) + hundredth > 0 {
      return :cap(area)
    }
  }

  none
}
