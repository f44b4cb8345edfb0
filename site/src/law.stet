// The rules of README.md, as the claims state them. Nothing here runs. It's kept apart from the
// code that it judges, so that one slip can't change both.
import ./county { Area, County, District, Priority, max_rate }
import ./ladder { rung }
import ./shares { favors_largest_remainders, is_proportional }

// Each district has exactly one rate, and it isn't negative.
pub spec fn are_rates(county: County, rates: [Int]) -> Bool {
  rates.size == county.districts.size and every rate in rates { rate >= 0 }
}

// No rate is above the one that its district asked for, which keeps every sum and product in range.
pub spec fn are_within_requests(county: County, rates: [Int]) -> Bool {
  rates.size == county.districts.size and every i in 0..rates.size {
    0 <= rates[i] <= max_rate
      and rates[i] * taxable(county, county.districts[i]) <= county.districts[i].request * 1_000_000
  }
}

pub spec fn taxable(county: County, district: District) -> Int {
  county.areas.sum(area => if district.area_ids.has(area.id) { area.value } else { 0 })
}

// Each rate is the highest that raises no more than its district's request.
pub spec fn are_requested(county: County, rates: [Int]) -> Bool {
  rates.size == county.districts.size and every i in 0..rates.size {
    district = county.districts[i]
    base = taxable(county, district)
    if base == 0 {
      rates[i] == 0
    } else {
      rates[i] * base <= district.request * 1_000_000 < (rates[i] + 1) * base
    }
  }
}

pub spec fn charged(county: County, area: Area, rates: [Int]) -> [Int] {
  require rates.size == county.districts.size

  range_list(0, rates.size)
    .map(i => if county.districts[i].area_ids.has(area.id) { rates[i] } else { 0 })
}

pub spec fn over_cap(county: County, area: Area, rates: [Int]) -> Int {
  require rates.size == county.districts.size

  charged(county, area, rates).sum() - (area.own_cap else county.cap)
}

pub spec fn is_furthest_over(county: County, area: Area, rates: [Int]) -> Bool {
  require rates.size == county.districts.size

  over_cap(county, area, rates) > 0 and every other in county.areas {
    over_cap(county, other, rates) <= over_cap(county, area, rates)
  }
}

// Of areas that are equally far over, the one that was entered first goes first.
pub spec fn wins_its_ties(county: County, at: Size, rates: [Int]) -> Bool {
  require at < county.areas.size and rates.size == county.districts.size

  every earlier in 0..at {
    over_cap(county, county.areas[earlier], rates) < over_cap(county, county.areas[at], rates)
  }
}

// No rate rises, and only the area's own districts are touched.
pub spec fn only_lowers(county: County, area: Area, before: [Int], after: [Int]) -> Bool {
  require before.size == county.districts.size and after.size == before.size

  every i in 0..before.size {
    after[i] == before[i] or (after[i] < before[i] and county.districts[i].area_ids.has(area.id))
  }
}

// A rate has two parts, one up to its district's protected rate and one above it.
pub spec fn protected(county: County, rates: [Int]) -> [Int] {
  require rates.size == county.districts.size

  range_list(0, rates.size).map(i => min(rates[i], county.districts[i].protected_rate))
}

pub spec fn unprotected(county: County, rates: [Int]) -> [Int] {
  require rates.size == county.districts.size

  range_list(0, rates.size).map(i => max(rates[i] - county.districts[i].protected_rate, 0))
}

// No district is taken below its protected rate while anything unprotected is left in the area.
pub spec fn respects_protection(county: County, area: Area, before: [Int], after: [Int]) -> Bool {
  require before.size == county.districts.size and after.size == before.size

  every i in 0..before.size, other in 0..before.size {
    gave_way = after[i] < before[i] and after[i] < county.districts[i].protected_rate
    if gave_way and county.districts[other].area_ids.has(area.id) {
      after[other] <= county.districts[other].protected_rate
    }
  }
}

// These rules apply to each of the two parts, so in them `before` and `after` are parts of rates.
pub spec fn is_fairly_taken(county: County, area: Area, before: [Int], after: [Int]) -> Bool {
  require before.size == county.districts.size and after.size == before.size

  respects_priority(county, area, before, after)
    and shares_fairly(county, area, before, after)
    and rounds_fairly(county, area, before, after)
}

// A district is only cut if every one of lower priority in the area is left with nothing.
pub spec fn respects_priority(county: County, area: Area, before: [Int], after: [Int]) -> Bool {
  require before.size == county.districts.size and after.size == before.size

  every high in 0..before.size {
    every low in 0..before.size {
      is_lower = county.districts[low].priority > county.districts[high].priority
      if after[high] < before[high] and is_lower and county.districts[low].area_ids.has(area.id) {
        after[low] == 0
      }
    }
  }
}

// The area's districts of one priority give in proportion to what they have.
pub spec fn shares_fairly(county: County, area: Area, before: [Int], after: [Int]) -> Bool {
  require before.size == county.districts.size and after.size == before.size

  priorities = county.districts.map(district => district.priority)
  every priority: Priority {
    is_proportional(
      rung(falls(before, after), priorities, priority),
      rung(charged(county, area, before), priorities, priority),
    )
  }
}

// When that doesn't come out even, those with the largest remainders give the spare units.
pub spec fn rounds_fairly(county: County, area: Area, before: [Int], after: [Int]) -> Bool {
  require before.size == county.districts.size and after.size == before.size

  priorities = county.districts.map(district => district.priority)
  every priority: Priority {
    favors_largest_remainders(
      rung(falls(before, after), priorities, priority),
      rung(charged(county, area, before), priorities, priority),
    )
  }
}

pub spec fn falls(before: [Int], after: [Int]) -> [Int] {
  require after.size == before.size

  range_list(0, before.size).map(i => before[i] - after[i])
}

// `at` is the position of the area that the cut is made for.
pub spec fn is_lawful_cut(county: County, at: Size, before: [Int], after: [Int]) -> Bool {
  at < county.areas.size
    and are_rates(county, before)
    and are_rates(county, after)
    and is_furthest_over(county, county.areas[at], before)
    and wins_its_ties(county, at, before)
    and over_cap(county, county.areas[at], after) == 0
    and only_lowers(county, county.areas[at], before, after)
    and respects_protection(county, county.areas[at], before, after)
    and is_fairly_taken(
      county,
      county.areas[at],
      unprotected(county, before),
      unprotected(county, after),
    )
    and is_fairly_taken(
      county,
      county.areas[at],
      protected(county, before),
      protected(county, after),
    )
}

// A cut reaches a district only once the area's lower priorities are down to their protected rates,
// and takes it below its own only once they have nothing.
pub proof fn lower_give_first(county: County, at: Size, before: [Int], after: [Int]) {
  require is_lawful_cut(county, at, before, after)

  spec all = county.districts
  claim every high in 0..all.size, low in 0..all.size {
    if after[high] < before[high]
        and all[low].priority > all[high].priority
        and all[low].area_ids.has(county.areas[at].id) {
      after[low] <= all[low].protected_rate
        and (after[high] >= all[high].protected_rate or after[low] == 0)
    }
  } by {
    if after[high] < all[high].protected_rate {
      prove protected(county, after)[high] < protected(county, before)[high]
      prove protected(county, after)[low] == 0
    } else {
      prove unprotected(county, after)[high] < unprotected(county, before)[high]
      prove unprotected(county, after)[low] == 0
    }
  }
}

pub spec fn none_above(rates: [Int], limits: [Int]) -> Bool {
  rates.size == limits.size and every i in 0..rates.size { rates[i] <= limits[i] }
}

pub spec fn are_within_caps(county: County, rates: [Int]) -> Bool {
  require rates.size == county.districts.size

  every area in county.areas { over_cap(county, area, rates) <= 0 }
}

// The district covers the area at position `at`, which is exactly at its cap.
pub spec fn is_stopped_by(county: County, district: District, at: Size, rates: [Int]) -> Bool {
  require rates.size == county.districts.size

  at < county.areas.size
    and district.area_ids.has(county.areas[at].id)
    and over_cap(county, county.areas[at], rates) == 0
}

// None of the area's room went to a district whose turn came after that of `short`. Every turn to
// rise toward a protected rate comes before every turn to rise past one.
pub spec fn was_not_passed_over(
  county: County,
  short: Int,
  area: Area,
  cut: [Int],
  final: [Int],
) -> Bool {
  require 0 <= short < cut.size and cut.size == county.districts.size and final.size == cut.size

  is_below_protection = final[short] < county.districts[short].protected_rate
  every i in 0..cut.size {
    is_lower = county.districts[i].priority > county.districts[short].priority
    if county.districts[i].area_ids.has(area.id) and final[i] > cut[i] {
      if final[i] > county.districts[i].protected_rate {
        not is_lower and not is_below_protection
      } else {
        not is_lower or not is_below_protection
      }
    }
  }
}

// Giving back lowers no rate, and lifts none past its requested rate or a cap. A district that's
// still short has an area exactly at its cap, whose position is in `stops`.
pub spec fn is_lawful_giving(
  county: County,
  requested: [Int],
  cut: [Int],
  final: [Int],
  stops: [Size?],
) -> Bool {
  are_rates(county, final)
    and stops.size == final.size
    and none_above(cut, final)
    and none_above(final, requested)
    and are_within_caps(county, final)
    and every i in 0..final.size {
      final[i] == requested[i]
        or (stops[i] is some(at)
          and is_stopped_by(county, county.districts[i], at, final)
          and was_not_passed_over(county, i, county.areas[at], cut, final))
    }
}

// The district at position `at` can't have a hundredth of a mill more, on top of these rates.
pub spec fn cannot_go_up(county: County, requested: [Int], rates: [Int], at: Int) -> Bool {
  require 0 <= at < rates.size and rates.size == county.districts.size
  require requested.size == rates.size

  rates[at] + 10 > requested[at] or any area in county.areas {
    county.districts[at].area_ids.has(area.id) and over_cap(county, area, rates) + 10 > 0
  }
}

// Each rate goes to its nearest hundredth of a mill, and a half goes up. One goes down instead only
// if going up would pass its requested rate or a cap, and so none moves by as much as a hundredth.
pub spec fn is_lawful_rounding(
  county: County,
  requested: [Int],
  before: [Int],
  after: [Int],
) -> Bool {
  are_rates(county, after)
    and before.size == after.size
    and none_above(after, requested)
    and are_within_caps(county, after)
    and every i in 0..after.size {
      after[i] % 10 == 0
        and -10 < after[i] - before[i] <= 5
        and (before[i] - after[i] < 5 or cannot_go_up(county, requested, after, i))
    }
}

pub proof fn raising_one_rate(county: County, rates: [Int], at: Size, rise: Int) {
  require at < rates.size and rates.size == county.districts.size

  spec raised = rates.with_item_at(at, rates[at] + rise)
  claim every area in county.areas {
    over_cap(county, area, raised)
      == over_cap(county, area, rates) + if county.districts[at].covers(area) { rise } else { 0 }
  }

  prove every area in county.areas {
    was = charged(county, area, rates)
    charged(county, area, raised)
      == was.with_item_at(at, was[at] + if county.districts[at].covers(area) { rise } else { 0 })
  }
}
