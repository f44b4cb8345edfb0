// What one cut did, to the districts of its own area and to the other areas that they cover.
import ./accounts
import ./county { Area, County, District, lowest_priority, revenue }
import ./cuts { Schedule }
import ./effects_law {
  are_true_tiers, is_touched, is_true_ripple, is_true_tier, is_true_trim, members,
}
import ./ladder
import ./law { over_cap }

// `at` is the district's position in the county.
pub data Trim { at: Size, district: District, before: Int, after: Int, dollars: Int }

// The area's districts that have one priority, with the sums of the rates that they had and gave.
// `protected` is how much of what they had was within their protected rates.
pub data Tier { key priority: Int, trims: List<Trim>, had: Int, protected: Int = 0, gave: Int }

pub type Outcome = cleared | still_over | was_within
pub data Ripple { area: Area, fall: Int, excess: Int, outcome: Outcome }

// `tied` has the other areas that were just as far over. `tiers` runs from the area's lowest
// priority to the highest that the cut reached, and has what was taken above protected rates.
// `protected_tiers` does the same for what was then taken from those rates.
pub data Effects {
  area: Area,
  excess: Int,
  tied: List<Area>,
  tiers: List<Tier>,
  protected_tiers: List<Tier>,
  ripples: List<Ripple>,
}

// Cuts are numbered from 1.
pub fn of_cut(schedule: Schedule, cut: Size) -> Effects {
  require 1 <= cut <= schedule.cut_count()
  spec whole = schedule.county
  spec was = schedule.rates_before(cut)
  spec now = schedule.rates_after(cut)
  spec midway = effects_law.midway(whole, was, now)
  claim never panics
  claim identical(result.area, schedule.cut_area(cut))
  claim result.excess == over_cap(whole, result.area, was)
  claim result.tied == whole.areas.filter(
    other => other.id != result.area.id and over_cap(whole, other, was) == result.excess
  )

  // A cut that goes into protected rates has first been through every priority.
  claim are_true_tiers(whole, result.area, was, midway, midway != now, result.tiers)
  claim are_true_tiers(whole, result.area, midway, now, false, result.protected_tiers)

  // What they're shown to give is just what the area had to shed.
  claim result.tiers.sum(tier => tier.gave) + result.protected_tiers.sum(tier => tier.gave)
    == result.excess

  // The cut is followed into every other area that a trimmed district covers, and into no more.
  claim every ripple in result.ripples { is_true_ripple(whole, was, now, ripple) }
  claim identical(
    result.ripples.map(ripple => ripple.area),
    whole.areas.filter(other => other.id != result.area.id and is_touched(whole, other, was, now)),
  )

  county = schedule.county
  before = schedule.rates_before(cut)
  after = schedule.rates_after(cut)
  area = schedule.cut_area(cut)
  proof ladder.sums_add(
    law.charged(county, area, after),
    law.falls(before, after),
    law.charged(county, area, before),
  )
  protected = county.protected_parts(before)
  between = List.filled_by(after.size, i => max(after[i], protected[i]))
  prove identical(between, midway)
  proof ladder.sums_add(
    law.falls(before, between),
    law.falls(between, after),
    law.falls(before, after),
  )
  prove given_from(county, before, between, 1) == law.falls(before, between).sum()
  prove given_from(county, between, after, 1) == law.falls(between, after).sum()
  excess = county.excess(area, before)
  Effects {
    area,
    excess,
    tied: county.areas.filter(
      other => other.id != area.id and county.excess(other, before) == excess
    ),
    tiers: tiers_reached(county, area, before, between, between != after),
    protected_tiers: tiers_reached(county, area, between, after, false),
    ripples: ripples_from(county, area, before, after),
  }
}

fn tiers_reached(
  county: County,
  area: Area,
  before: [Int],
  after: [Int],
  reaches_all: Bool,
) -> List<Tier> {
  require before.size == county.districts.size and after.size == before.size
  proved require law.only_lowers(county, area, before, after)
  proved require law.are_within_requests(county, before) and law.are_within_requests(county, after)
  claim never panics
  claim are_true_tiers(county, area, before, after, reaches_all, result)
  claim result.sum(tier => tier.gave) == given_from(county, before, after, 1)

  var highest = lowest_priority + 1
  for at, district in county.districts {
    invariant every i in 0..at {
      after[i] == before[i] or highest <= county.districts[i].priority
    }

    invariant highest == lowest_priority + 1 or any i in 0..at {
      after[i] < before[i] and highest == county.districts[i].priority
    }

    if after[at] < before[at] { highest = min(highest, district.priority) }
  }

  if reaches_all { highest = 1 }
  var tiers = List<Tier>()
  for priority in reverse highest..lowest_priority + 1 {
    invariant every tier in tiers {
      is_true_tier(county, area, before, after, tier) and tier.priority >= priority
    }

    invariant every done in priority..lowest_priority + 1 {
      tiers.any(tier => tier.priority == done) == (members(county, area, done).size > 0)
    }

    invariant tiers.sum(tier => tier.gave) == given_from(county, before, after, priority)

    tier = tier_of(county, area, before, after, priority)
    if not tier.trims.is_empty() { tiers.push(tier) }
  }

  tiers
}

// What the districts of this priority and all the lower ones gave.
spec fn given_from(county: County, before: [Int], after: [Int], priority: Int) -> Int {
  require before.size == county.districts.size and after.size == before.size

  range_list(0, before.size)
    .sum(i => if county.districts[i].priority >= priority { before[i] - after[i] } else { 0 })
}

fn tier_of(county: County, area: Area, before: [Int], after: [Int], priority: Int) -> Tier {
  require before.size == county.districts.size and after.size == before.size
  proved require law.only_lowers(county, area, before, after)
  proved require law.are_within_requests(county, before) and law.are_within_requests(county, after)
  claim never panics
  claim result.priority == priority and is_true_tier(county, area, before, after, result)
  claim result.gave
    == given_from(county, before, after, priority) - given_from(county, before, after, priority + 1)

  var trims = List<Trim>(), had = 0, protected = 0, gave = 0
  for at, district in county.districts {
    invariant trims.map(trim => Int(trim.at)) == range_list(0, at).filter(
      i => county.districts[i].area_ids.has(area.id) and county.districts[i].priority == priority
    )
    invariant every trim in trims { is_true_trim(county, before, after, trim) }
    invariant had == trims.sum(trim => trim.before)
      and gave == trims.sum(trim => trim.before - trim.after)
    invariant protected == trims.sum(trim => min(trim.before, trim.district.protected_rate))
    invariant gave == range_list(0, at)
      .sum(i => if county.districts[i].priority == priority { before[i] - after[i] } else { 0 })

    if district.priority != priority or not district.covers(area) { continue }
    tax_base = county.tax_base(district)
    dollars = revenue(before[at], tax_base) - revenue(after[at], tax_base)
    trims.push(Trim { at, district, before: before[at], after: after[at], dollars })
    had += before[at]
    protected += min(before[at], district.protected_rate)
    gave += before[at] - after[at]
  }

  Tier { priority, trims, had, protected, gave }
}

fn ripples_from(county: County, origin: Area, before: [Int], after: [Int]) -> List<Ripple> {
  require before.size == county.districts.size and after.size == before.size
  proved require law.only_lowers(county, origin, before, after)
  proved require law.are_within_requests(county, before) and law.are_within_requests(county, after)
  claim never panics
  claim every ripple in result { is_true_ripple(county, before, after, ripple) }
  claim identical(
    result.map(ripple => ripple.area),
    county.areas.filter(
      other => other.id != origin.id and is_touched(county, other, before, after)
    ),
  )

  var ripples = List<Ripple>()
  for area in county.areas {
    excess = county.excess(area, after)
    fall = county.excess(area, before) - excess
    proof falls_if_touched(county, area, before, after)
    if fall > 0 and area.id != origin.id {
      ripples.push(Ripple { area, fall, excess, outcome: outcome_of(excess, fall) })
    }
  }

  ripples
}

proof fn falls_if_touched(county: County, area: Area, before: [Int], after: [Int]) {
  require before.size == county.districts.size and after.size == before.size
  require every i in 0..before.size { after[i] <= before[i] }

  spec fall = over_cap(county, area, before) - over_cap(county, area, after)
  claim fall >= 0 and (fall > 0) == is_touched(county, area, before, after)

  spec falls = law.charged(county, area, law.falls(before, after))
  ladder.sums_add(law.charged(county, area, after), falls, law.charged(county, area, before))
  prove every i in 0..falls.size { 0 <= falls[i] <= falls.sum() }
  prove if not is_touched(county, area, before, after) {
    every i in 0..falls.size { falls[i] == 0 }
  }
}

fn outcome_of(excess: Int, fall: Int) -> Outcome {
  if excess > 0 { :still_over } else if excess + fall > 0 { :cleared } else { :was_within }
}

// The story of a cut and the explanation of a district work out their dollars apart, and agree.
pub proof fn agrees_with_accounts(schedule: Schedule, cut: Size) {
  require 1 <= cut <= schedule.cut_count()
  claim if of_cut(schedule, cut) returns made {
    every tier in made.tiers, trim in tier.trims {
      if accounts.account(schedule, trim.at) returns account {
        every loss in account.losses {
          if loss.cut == cut {
            (if not made.protected_tiers.any(it => it.priority == tier.priority) {
              loss.dollars == trim.dollars
            })
              and every deeper in made.protected_tiers, more in deeper.trims {
                if more.at == trim.at { loss.dollars == trim.dollars + more.dollars }
              }
          }
        }
      }
    }
  }

  // A district whose priority has no protected tier lost nothing after the first part of the cut.
  if of_cut(schedule, cut) returns made {
    spec was = schedule.rates_before(cut)
    spec now = schedule.rates_after(cut)
    spec midway = effects_law.midway(schedule.county, was, now)
    prove every tier in made.tiers, trim in tier.trims {
      if not made.protected_tiers.any(it => it.priority == tier.priority) {
        midway[trim.at] == now[trim.at]
      }
    } by {
      prove members(schedule.county, made.area, tier.priority).has(trim.at)
      prove schedule.county.districts[trim.at].priority == tier.priority
    }

    prove every tier in made.tiers, trim in tier.trims {
      base = law.taxable(schedule.county, schedule.county.districts[trim.at])
      trim.dollars == was[trim.at] * base / 1_000_000 - midway[trim.at] * base / 1_000_000
    }

    prove every deeper in made.protected_tiers, more in deeper.trims {
      base = law.taxable(schedule.county, schedule.county.districts[more.at])
      more.dollars == midway[more.at] * base / 1_000_000 - now[more.at] * base / 1_000_000
    }

    prove every tier in made.tiers, trim in tier.trims {
      base = law.taxable(schedule.county, schedule.county.districts[trim.at])
      if accounts.account(schedule, trim.at) returns account {
        every loss in account.losses {
          if loss.cut == cut {
            loss.dollars == was[trim.at] * base / 1_000_000 - now[trim.at] * base / 1_000_000
          }
        }
      }
    }
  }
}
