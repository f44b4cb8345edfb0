// Gives the room that the cuts left back to the districts that are short.
import ./county { Area, County, lowest_priority }
import ./cuts
import ./law { are_within_requests, charged, over_cap }
import ./shares

// `stops` has, for each district, the position of the first of its areas to reach its cap. Rates
// only rise here, so that area stays at its cap, and the district can never ask again.
pub data Given { rates: List<Int>, stops: List<Size?> }

// `cut` has the rates after the last cut.
pub fn give_back(county: County, requested: [Int], cut: [Int]) -> Given {
  proved require are_within_requests(county, requested) and law.are_rates(county, cut)
  proved require law.none_above(cut, requested) and law.are_within_caps(county, cut)
  claim terminates
  claim never panics
  claim law.is_lawful_giving(county, requested, cut, result.rates, result.stops)

  no_stops: List<Size?> = List.filled(cut.size, none)
  start = Given { rates: cut, stops: stops_at(county, cut, no_stops) }
  protected = raised_toward(county.protected_parts(requested), county, start)
  raised_toward(requested, county, protected)
}

// One pass, from priority 1 down.
fn raised_toward(targets: [Int], county: County, start: Given) -> Given {
  var given = start
  for priority in 1..lowest_priority + 1 {
    loop {
      asks = asks_of(priority, targets, county, given)
      if asks.all(ask => ask == 0) { break }
      rates = granted(asks, county, given.rates)
      given = Given { rates, stops: stops_at(county, rates, given.stops) }
    }
  }

  given
}

fn asks_of(priority: Int, targets: [Int], county: County, given: Given) -> List<Int> {
  List.filled_by(targets.size, i => {
    can_ask = county.districts[i].priority == priority and given.stops[i] is none
    if can_ask { max(targets[i] - given.rates[i], 0) } else { 0 }
  })
}

// The rates once the asks have been trimmed to fit, and granted.
fn granted(asks: [Int], county: County, rates: [Int]) -> List<Int> {
  var raised = List.filled_by(rates.size, i => rates[i] + asks[i])
  while cuts.furthest_over(county, raised) is some(at) {
    area = county.areas[at]
    standing = List.filled_by(rates.size, i => raised[i] - rates[i])
    trims = shares.split(county.excess(area, raised), county.charges(area, standing))
    raised = List.filled_by(rates.size, i => raised[i] - trims[i])
  }

  raised
}

fn stops_at(county: County, rates: [Int], earlier: [Size?]) -> List<Size?> {
  var stops: List<Size?> = earlier
  for at, area in county.areas {
    if county.excess(area, rates) < 0 { continue }
    stops = List.filled_by(
      stops.size,
      i => if stops[i] is none and county.districts[i].covers(area) { some(at) } else { stops[i] },
    )
  }

  stops
}
