// Gives the room that the cuts left back to the districts that are short.
import ./county { Area, County, lowest_priority, max_districts, max_rate }
import ./cuts
import ./ladder
import ./law { are_within_caps, are_within_requests, charged, none_above, over_cap }
import ./shares

// `stops` has, for each district, the position of the first of its areas to reach its cap. Rates
// only rise here, so that area stays at its cap, and the district can never ask again.
pub data Given { rates: List<Int>, stops: List<Size?> }

// `cut` has the rates after the last cut.
pub fn give_back(county: County, requested: [Int], cut: [Int]) -> Given {
  proved require are_within_requests(county, requested) and law.are_rates(county, cut)
  proved require none_above(cut, requested) and are_within_caps(county, cut)
  claim terminates
  claim never panics
  claim law.is_lawful_giving(county, requested, cut, result.rates, result.stops)

  no_stops: List<Size?> = List.filled(cut.size, none)
  start = Given { rates: cut, stops: stops_at(county, cut, no_stops) }
  protected = raised_toward(county.protected_parts(requested), county, start)
  raised_toward(requested, county, protected)
}

// One pass, from priority 1 down.
fn raised_toward(targets: [Int], county: County, start: Given) -> Given {
  proved require are_within_requests(county, targets) and is_consistent(county, start)
  claim terminates
  claim never panics
  claim is_consistent(county, result) and follows(start, result)
  claim every i in 0..targets.size { result.rates[i] <= max(start.rates[i], targets[i]) }
  claim every i in 0..targets.size { has_had_its_turn(county, targets, start, result, i) }

  var given = start
  for priority in 1..lowest_priority + 1 {
    invariant is_consistent(county, given) and follows(start, given)
    invariant every i in 0..targets.size {
      if county.districts[i].priority < priority {
        has_had_its_turn(county, targets, start, given, i)
      } else {
        given.rates[i] == start.rates[i]
      }
    }

    given = after_turn(priority, targets, county, given)
  }

  given
}

// The districts of one priority ask until none of them can.
fn after_turn(priority: Int, targets: [Int], county: County, start: Given) -> Given {
  proved require are_within_requests(county, targets) and is_consistent(county, start)
  claim terminates
  claim never panics
  claim is_consistent(county, result) and follows(start, result)
  claim every i in 0..targets.size { result.rates[i] <= max(start.rates[i], targets[i]) }
  claim every i in 0..targets.size {
    if county.districts[i].priority == priority {
      result.rates[i] >= targets[i] or result.stops[i] is not none
    } else {
      result.rates[i] == start.rates[i]
    }
  }

  var given = copy start
  loop {
    invariant is_consistent(county, given) and follows(start, given)
    invariant every i in 0..targets.size { given.rates[i] <= max(start.rates[i], targets[i]) }
    invariant every i in 0..targets.size {
      county.districts[i].priority == priority or given.rates[i] == start.rates[i]
    }

    decreases max_districts * max_rate - given.rates.sum()

    proof sum_bounds(given.rates, rate => rate, 0, max_rate)
    wanted = List.filled_by(targets.size, i => {
      can_ask = county.districts[i].priority == priority and given.stops[i] is none
      if can_ask { max(targets[i], given.rates[i]) } else { given.rates[i] }
    })

    if wanted == given.rates { return given }
    rates = trimmed_to_fit(wanted, county, given.rates)
    proof ladder.sums_add(given.rates, law.falls(rates, given.rates), rates)
    prove given.rates.sum() < rates.sum()
    proof sum_bounds(rates, rate => rate, 0, max_rate)
    proof full_areas_stay_full(county, given.rates, rates)
    given = Given { rates, stops: stops_at(county, rates, given.stops) }
  }
}

// Each district asks for the difference between its rate and the one that it wants. Something is
// always granted, since an area whose asks are trimmed had room, and is left with none.
fn trimmed_to_fit(wanted: [Int], county: County, rates: [Int]) -> List<Int> {
  proved require are_within_requests(county, wanted) and law.are_rates(county, rates)
  proved require none_above(rates, wanted) and wanted != rates and are_within_caps(county, rates)
  proved require every area in county.areas, i in 0..rates.size {
    if wanted[i] > rates[i] and county.districts[i].covers(area) {
      over_cap(county, area, rates) < 0
    }
  }

  claim terminates
  claim never panics
  claim are_within_requests(county, result) and are_within_caps(county, result)
  claim none_above(rates, result) and none_above(result, wanted) and result != rates

  var raised: List<Int> = wanted
  while cuts.furthest_over(county, raised) is some(at) {
    invariant none_above(rates, raised) and none_above(raised, wanted) and raised != rates
    decreases raised.sum()

    raised = trimmed_in(county.areas[at], county, rates, raised)
  }

  raised
}

fn trimmed_in(area: Area, county: County, rates: [Int], raised: [Int]) -> List<Int> {
  proved require are_within_requests(county, raised) and law.are_rates(county, rates)
  proved require none_above(rates, raised)
  proved require over_cap(county, area, rates) <= 0 < over_cap(county, area, raised)
  claim never panics
  claim are_within_requests(county, result) and over_cap(county, area, result) == 0
  claim none_above(rates, result) and law.only_lowers(county, area, raised, result)
  claim result.sum() < raised.sum()

  // The area's districts give up their asks as they would their rates in a cut.
  spec asked = charged(county, area, law.falls(raised, rates))
  claim shares.is_proportional(law.falls(raised, result), asked)
  claim shares.favors_largest_remainders(law.falls(raised, result), asked)

  asks = county.charges(area, ladder.less(raised, rates))
  proof ladder.sums_add(charged(county, area, rates), asks, charged(county, area, raised))
  trims = shares.split(county.excess(area, raised), asks)
  left = ladder.less(raised, trims)
  prove identical(law.falls(raised, left), trims)
  proof ladder.sums_add(charged(county, area, left), trims, charged(county, area, raised))
  left
}

fn stops_at(county: County, rates: [Int], earlier: [Size?]) -> List<Size?> {
  proved require are_within_requests(county, rates) and are_within_caps(county, rates)
  proved require earlier.size == rates.size and every i in 0..rates.size {
    if earlier[i] is some(at) { law.is_stopped_by(county, county.districts[i], at, rates) }
  }

  claim never panics
  claim result.size == rates.size and are_true_stops(county, rates, result)
  claim every i in 0..rates.size { earlier[i] is none or result[i] == earlier[i] }

  var stops: List<Size?> = earlier
  for at, area in county.areas {
    invariant stops.size == rates.size
    invariant every i in 0..rates.size {
      match stops[i] {
        some(stop) => law.is_stopped_by(county, county.districts[i], stop, rates)
        none => every done in 0..at {
          not law.is_stopped_by(county, county.districts[i], done, rates)
        }
      }
    }

    if county.excess(area, rates) < 0 { continue }
    stops = List.filled_by(
      stops.size,
      i => if stops[i] is none and county.districts[i].covers(area) { some(at) } else { stops[i] },
    )
  }

  stops
}

proof fn full_areas_stay_full(county: County, before: [Int], after: [Int]) {
  require before.size == county.districts.size
    and none_above(before, after)
    and are_within_caps(county, after)
  claim every area in county.areas {
    if over_cap(county, area, before) == 0 { over_cap(county, area, after) == 0 }
  }

  // An area's total can't have fallen, and it can't have passed the cap.
  prove every area in county.areas {
    over_cap(county, area, before) <= over_cap(county, area, after)
  }
}

spec fn are_true_stops(county: County, rates: [Int], stops: [Size?]) -> Bool {
  require rates.size == county.districts.size and stops.size == rates.size

  every i in 0..rates.size {
    match stops[i] {
      some(at) => law.is_stopped_by(county, county.districts[i], at, rates)
      none => every at in 0..county.areas.size {
        not law.is_stopped_by(county, county.districts[i], at, rates)
      }
    }
  }
}

// The rates are within every request and cap, and the stops are up to date.
spec fn is_consistent(county: County, given: Given) -> Bool {
  are_within_requests(county, given.rates)
    and are_within_caps(county, given.rates)
    and given.stops.size == given.rates.size
    and are_true_stops(county, given.rates, given.stops)
}

// No rate has fallen, and nothing has changed for a district that had been stopped.
spec fn follows(earlier: Given, later: Given) -> Bool {
  none_above(earlier.rates, later.rates)
    and earlier.stops.size == earlier.rates.size
    and later.stops.size == later.rates.size
    and every i in 0..earlier.rates.size {
      earlier.stops[i] is none
        or (later.stops[i] == earlier.stops[i] and later.rates[i] == earlier.rates[i])
    }
}

// The district reached its target, or was stopped by an area where no lower priority has risen.
spec fn has_had_its_turn(county: County, targets: [Int], start: Given, now: Given, i: Int) -> Bool {
  require is_consistent(county, start) and is_consistent(county, now)
  require targets.size == county.districts.size and 0 <= i < targets.size

  now.rates[i] >= targets[i]
    or (now.stops[i] is some(at) and every low in 0..targets.size {
      is_lower = county.districts[low].priority > county.districts[i].priority
      if is_lower and county.districts[low].covers(county.areas[at]) {
        now.rates[low] == start.rates[low]
      }
    })
}
