// The cuts that bring every area within its cap, in the order that they're made.
import ./bill_rounding
import ./county { Area, County, Priority, max_rate }
import ./giving_back { Given }
import ./ladder
import ./law { are_rates, charged, is_furthest_over, is_lawful_cut, over_cap }
import ./shares

// How a county's requests become its final rates. `unrounded_rates` are those after any giving
// back, and `stops` has the position of the area at which giving back stopped for each district.
// `final_rates` are what's levied, after any bill rounding.
//
// `stages` has the requested rates, and then the rates after each cut. `cut_areas` has the position
// of the area that each cut was made for. Other modules read these two by the methods below.
pub type Schedule {
  pub readonly county: County,
  stages: List<List<Int>>,
  cut_areas: List<Size>,
  pub readonly unrounded_rates: List<Int>,
  pub readonly stops: List<Size?>,
  pub readonly final_rates: List<Int>,
}
  claim @stages.size == @cut_areas.size + 1
  claim @cut_areas.size <= @county.areas.size
  claim every rates in @stages { are_rates(@county, rates) }
  claim every rates in @stages { law.are_within_requests(@county, rates) }
  claim law.are_requested(@county, @stages[0])
  claim every n in 0..@cut_areas.size {
    is_lawful_cut(@county, @cut_areas[n], @stages[n], @stages[n + 1])
  }
  // Every area ends at or below its cap, and no district ends above the rate that it asked for.
  claim every area in @county.areas { over_cap(@county, area, @stages[@cut_areas.size]) <= 0 }
  claim every i in 0..@county.districts.size { @stages[@cut_areas.size][i] <= @stages[0][i] }
  claim law.are_within_requests(@county, @unrounded_rates)
    and law.are_within_caps(@county, @unrounded_rates)
  claim law.are_within_requests(@county, @final_rates)
    and law.are_within_caps(@county, @final_rates)
  // Room goes back only by the county's switch.
  claim if @county.gives_back {
    law.is_lawful_giving(@county, @stages[0], @stages[@cut_areas.size], @unrounded_rates, @stops)
  } else {
    identical(@unrounded_rates, @stages[@cut_areas.size]) and @stops.is_empty()
  }
  // Rates are rounded only by its other switch.
  claim if @county.rounds_rates {
    law.is_lawful_rounding(@county, @stages[0], @unrounded_rates, @final_rates)
  } else {
    identical(@final_rates, @unrounded_rates)
  }

pub fn Schedule.requested_rates(self) -> [Int] { @stages[0] }

// The rates after the last cut, before anything is given back.
pub fn Schedule.rates_after_cuts(self) -> [Int] { @stages[@cut_count()] }

pub fn Schedule.cut_count(self) -> Size { @cut_areas.size }

// The area that a cut was made for. Cuts are numbered from 1, as they are on the page.
pub fn Schedule.cut_area(self, cut: Size) -> read Area { @county.areas[@cut_area_at(cut)] }

// That area's position in the county.
pub fn Schedule.cut_area_at(self, cut: Size) -> Size { @cut_areas[cut - 1] }

pub fn Schedule.rates_before(self, cut: Size) -> [Int] {
  require 1 <= cut <= @cut_count()
  claim law.are_within_requests(@county, result)

  @stages[cut - 1]
}

pub fn Schedule.rates_after(self, cut: Size) -> [Int] {
  require cut <= @cut_count()
  claim law.are_within_requests(@county, result)

  @stages[cut]
}

// Step 0 is the requests, and each cut is the step that has its number. Giving back is one more, if
// it raises any rate. Bill rounding isn't a step, so no step's rates are rounded.
pub type Step = requests | cut(Size) | giving_back

pub fn Schedule.has_giving_back_step(self) -> Bool { @unrounded_rates != @rates_after_cuts() }

pub fn Schedule.last_step(self) -> Size {
  if @has_giving_back_step() { @cut_count() + 1 } else { @cut_count() }
}

pub fn Schedule.step(self, number: Size) -> Step {
  require number <= @last_step()

  if number == 0 { :requests } else if number <= @cut_count() { :cut(number) } else { :giving_back }
}

pub fn Schedule.step_after(self, number: Size) -> Step? {
  if number < @last_step() { @step(number + 1) } else { none }
}

// The rates once this step has been taken.
pub fn Schedule.rates_at(self, step: Size) -> [Int] {
  if step > @cut_count() { @unrounded_rates } else { @stages[step] }
}

// Other modules' claims use those methods, as their code does, so this holds them to the law.
pub proof fn steps_lead_from_the_requests(made: Schedule) {
  claim law.are_requested(made.county, made.requested_rates())
  claim made.rates_at(0) == made.requested_rates()
  claim every cut in 1..=made.cut_count() {
    made.rates_before(cut) == made.rates_at(cut - 1) and made.rates_after(cut) == made.rates_at(cut)
  }

  claim every cut in 1..=made.cut_count() {
    is_lawful_cut(made.county, made.cut_area_at(cut), made.rates_before(cut), made.rates_after(cut))
      and identical(made.cut_area(cut), made.county.areas[made.cut_area_at(cut)])
  }

  claim made.rates_at(made.cut_count()) == made.rates_after_cuts()
  claim law.are_within_caps(made.county, made.rates_after_cuts())
  claim made.rates_at(made.last_step()) == made.unrounded_rates
}

// Rates only fall, so an area that has been cut is never over its cap again.
pub fn schedule(county: County) -> Schedule {
  claim terminates
  claim never panics
  claim identical(result.county, county)
  claim result.cut_count() <= county.areas.size

  var rates = county.requested_rates()
  var stages: List<List<Int>> = [rates], cut_areas = List<Size>()
  while furthest_over(county, rates) is some(at) {
    invariant stages.size == cut_areas.size + 1 and identical(stages[cut_areas.size], rates)

    // Every cut so far is lawful, and has taken at least one more area to its cap for good.
    invariant every n in 0..cut_areas.size {
      is_lawful_cut(county, cut_areas[n], stages[n], stages[n + 1])
    }

    invariant cut_areas.size + count_over(county, rates) <= county.areas.size
    decreases count_over(county, rates)

    after = cut_to_cap(county, county.areas[at], rates)
    proof fewer_are_over(county, at, rates, after)
    rates = after
    stages.push(rates)
    cut_areas.push(at)
  }

  given = if county.gives_back {
    giving_back.give_back(county, stages[0], rates)
  } else {
    Given { rates, stops: [] }
  }

  final_rates = if county.rounds_rates {
    bill_rounding.rounded(county, stages[0], given.rates)
  } else {
    given.rates
  }

  Schedule {
    county,
    stages,
    cut_areas,
    unrounded_rates: given.rates,
    stops: given.stops,
    final_rates,
  }
}

// Of areas that are equally far over, this is the first in the county's list.
pub fn furthest_over(county: County, rates: [Int]) -> Size? {
  require rates.size == county.districts.size
  proved require law.are_within_requests(county, rates)
  claim never panics
  claim match result {
    some(at) => at < county.areas.size
      and is_furthest_over(county, county.areas[at], rates)
      and law.wins_its_ties(county, at, rates)
    none => every area in county.areas { over_cap(county, area, rates) <= 0 }
  }

  if county.areas.is_empty() { return none }
  excesses = county.areas.map(area => county.excess(area, rates))
  worst = shares.position_of_largest(excesses)
  if excesses[worst] > 0 { worst } else { none }
}

fn cut_to_cap(county: County, area: Area, rates: [Int]) -> List<Int> {
  proved require are_rates(county, rates) and over_cap(county, area, rates) > 0
  proved require law.are_within_requests(county, rates)
  claim never panics
  claim law.are_within_requests(county, result)
  claim are_rates(county, result) and over_cap(county, area, result) == 0
  claim law.only_lowers(county, area, rates, result)
  claim law.respects_protection(county, area, rates, result)
  claim law.is_fairly_taken(
    county,
    area,
    law.unprotected(county, rates),
    law.unprotected(county, result),
  )
  claim law.is_fairly_taken(
    county,
    area,
    law.protected(county, rates),
    law.protected(county, result),
  )

  protected = county.protected_parts(rates)
  unprotected = ladder.less(rates, protected)
  excess = county.excess(area, rates)
  prove identical(unprotected, law.unprotected(county, rates))
  proof charges_add(county, area, protected, unprotected, rates)
  from_unprotected = min(excess, county.total_rate(area, unprotected))
  unprotected_left = left_after(from_unprotected, county, area, unprotected)
  protected_left = left_after(excess - from_unprotected, county, area, protected)
  after = ladder.added(protected_left, unprotected_left)
  proof charges_add(county, area, protected_left, unprotected_left, after)

  // Either no protected part was touched, or nothing unprotected is left in the area.
  if from_unprotected == excess {
    prove identical(protected_left, protected)
  } else {
    proof nothing_is_charged(county, area, unprotected_left)
  }

  prove every i in 0..rates.size {
    0 <= protected_left[i] <= county.districts[i].protected_rate
      and (unprotected_left[i] == 0 or protected_left[i] == county.districts[i].protected_rate)
  }

  prove identical(law.protected(county, after), protected_left)
  prove identical(law.unprotected(county, after), unprotected_left)
  after
}

// What's left of each part once the area's districts have given up `amount` between them.
fn left_after(amount: Int, county: County, area: Area, parts: [Int]) -> List<Int> {
  proved require parts.size == county.districts.size
    and every part in parts { 0 <= part <= max_rate }
  proved require 0 <= amount <= charged(county, area, parts).sum()
  claim never panics
  claim are_rates(county, result) and law.only_lowers(county, area, parts, result)
  claim charged(county, area, result).sum() == charged(county, area, parts).sum() - amount
  claim law.is_fairly_taken(county, area, parts, result)
  claim if amount == 0 { identical(result, parts) }

  if amount == 0 {
    proof taking_nothing_is_fair(county, area, parts)
    return parts
  }

  proof sum_bounds(charged(county, area, parts), charge => charge, 0, max_rate)
  priorities: List<Priority> = county.districts.map(district => district.priority)
  trims = ladder.trims(amount, county.charges(area, parts), priorities)
  left = ladder.less(parts, trims)
  prove identical(law.falls(parts, left), trims)
  proof ladder.sums_add(charged(county, area, left), trims, charged(county, area, parts))
  left
}

proof fn charges_add(county: County, area: Area, first: [Int], second: [Int], both: [Int]) {
  require both.size == county.districts.size
    and first.size == both.size
    and second.size == both.size
  require every i in 0..both.size { both[i] == first[i] + second[i] }
  claim charged(county, area, both).sum()
    == charged(county, area, first).sum() + charged(county, area, second).sum()

  ladder.sums_add(
    charged(county, area, first),
    charged(county, area, second),
    charged(county, area, both),
  )
}

proof fn nothing_is_charged(county: County, area: Area, parts: [Int]) {
  require are_rates(county, parts) and charged(county, area, parts).sum() == 0
  claim every i in 0..parts.size {
    parts[i] == 0 or not county.districts[i].area_ids.has(area.id)
  }
}

proof fn taking_nothing_is_fair(county: County, area: Area, parts: [Int]) {
  require are_rates(county, parts)
  claim law.is_fairly_taken(county, area, parts, parts)

  spec priorities = county.districts.map(district => district.priority)
  prove every priority: Priority {
    ladder.rung(law.falls(parts, parts), priorities, priority).sum() == 0
      and ladder.rung(charged(county, area, parts), priorities, priority).sum() >= 0
  }
}

spec fn count_over(county: County, rates: [Int]) -> Int {
  require rates.size == county.districts.size

  county.areas.count(area => over_cap(county, area, rates) > 0)
}

proof fn fewer_are_over(county: County, at: Size, before: [Int], after: [Int]) {
  require is_lawful_cut(county, at, before, after)
  claim count_over(county, after) < count_over(county, before)

  prove every area in county.areas {
    over_cap(county, area, after) <= over_cap(county, area, before)
  }
}
