// What giving back did, to the districts that rose and to the areas that they cover.
import ./county { Area }
import ./cuts { Schedule }
import ./law { over_cap }

// `excess` is zero for an area that ends at its cap, and otherwise negative.
pub data Lift { area: Area, rise: Int, excess: Int }

// The positions of the districts whose rates rose.
pub fn risen(schedule: Schedule) -> List<Size> {
  claim never panics
  claim result.map(at => Int(at)) == range_list(0, schedule.county.districts.size)
    .filter(i => schedule.unrounded_rates[i] != schedule.rates_after_cuts()[i])

  var positions = List<Size>()
  for at, rate in schedule.unrounded_rates {
    if rate > schedule.rates_after_cuts()[at] { positions.push(at) }
  }

  positions
}

// The area that kept a district short, or none if it has its requested rate.
pub fn stopped_by(schedule: Schedule, at: Size) -> Area? {
  require schedule.county.gives_back and at < schedule.county.districts.size
  claim never panics
  claim (result is none) == (schedule.unrounded_rates[at] == schedule.requested_rates()[at])
  claim if result is some(area) {
    schedule.county.areas.has(area)
      and schedule.county.districts[at].area_ids.has(area.id)
      and over_cap(schedule.county, area, schedule.unrounded_rates) == 0
  }

  if schedule.unrounded_rates[at] == schedule.requested_rates()[at] { return none }
  schedule.county.areas[schedule.stops[at] else panic("a district that's short has a stop")]
}

// Every area whose total rose, and no others.
pub fn lifts(schedule: Schedule) -> List<Lift> {
  spec whole = schedule.county
  spec was = schedule.rates_after_cuts()
  spec now = schedule.unrounded_rates
  claim never panics
  claim result.map(lift => lift.area)
    == whole.areas.filter(area => over_cap(whole, area, now) > over_cap(whole, area, was))
  claim every lift in result {
    lift.excess == over_cap(whole, lift.area, now)
      and lift.rise == lift.excess - over_cap(whole, lift.area, was)
  }

  var found = List<Lift>()
  for area in schedule.county.areas {
    excess = schedule.county.excess(area, schedule.unrounded_rates)
    rise = excess - schedule.county.excess(area, schedule.rates_after_cuts())
    if rise > 0 { found.push(Lift { area, rise, excess }) }
  }

  found
}
