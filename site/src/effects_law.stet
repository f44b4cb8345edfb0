// What it is for the story of a cut to be true. Like `law`, nothing here runs. `before` and `after`
// are the rates on either side of the cut.
import ./county { Area, County, lowest_priority }
import ./effects { Ripple, Tier, Trim }
import ./law { over_cap }

// The positions of the area's districts that have this priority.
pub spec fn members(county: County, area: Area, priority: Int) -> [Int] {
  range_list(0, county.districts.size).filter(
    i => county.districts[i].area_ids.has(area.id) and county.districts[i].priority == priority
  )
}

pub spec fn is_true_trim(county: County, before: [Int], after: [Int], trim: Trim) -> Bool {
  require before.size == county.districts.size and after.size == before.size

  base = law.taxable(county, trim.district)
  trim.at < county.districts.size
    and identical(trim.district, county.districts[trim.at])
    and trim.before == before[trim.at]
    and trim.after == after[trim.at]
    and trim.dollars == trim.before * base / 1_000_000 - trim.after * base / 1_000_000
}

pub spec fn is_true_tier(
  county: County,
  area: Area,
  before: [Int],
  after: [Int],
  tier: Tier,
) -> Bool {
  require before.size == county.districts.size and after.size == before.size

  tier.trims.map(trim => Int(trim.at)) == members(county, area, tier.priority)
    and (every trim in tier.trims { is_true_trim(county, before, after, trim) })
    and tier.had == tier.trims.sum(trim => trim.before)
    and tier.protected == tier.trims.sum(trim => min(trim.before, trim.district.protected_rate))
    and tier.gave == tier.trims.sum(trim => trim.before - trim.after)
}

// The rates once the cut has taken what it will from above protected rates, and nothing else.
pub spec fn midway(county: County, before: [Int], after: [Int]) -> [Int] {
  require before.size == county.districts.size and after.size == before.size

  range_list(0, before.size)
    .map(i => max(after[i], min(before[i], county.districts[i].protected_rate)))
}

// The area's priorities are listed once each, from the lowest, as far as the cut got.
pub spec fn are_true_tiers(
  county: County,
  area: Area,
  before: [Int],
  after: [Int],
  reaches_all: Bool,
  tiers: [Tier],
) -> Bool {
  require before.size == county.districts.size and after.size == before.size

  (every tier in tiers { is_true_tier(county, area, before, after, tier) })
    and (every n in 1..tiers.size { tiers[n].priority < tiers[n - 1].priority })
    and every priority in 1..=lowest_priority {
      tiers.any(tier => tier.priority == priority)
        == (members(county, area, priority).size > 0
          and (reaches_all or was_reached(county, before, after, priority)))
    }
}

spec fn was_reached(county: County, before: [Int], after: [Int], priority: Int) -> Bool {
  require before.size == county.districts.size and after.size == before.size

  any i in 0..before.size {
    after[i] < before[i] and county.districts[i].priority <= priority
  }
}

pub spec fn is_true_ripple(county: County, before: [Int], after: [Int], ripple: Ripple) -> Bool {
  require before.size == county.districts.size and after.size == before.size

  was = over_cap(county, ripple.area, before)
  now = over_cap(county, ripple.area, after)
  ripple.excess == now and ripple.fall == was - now and match ripple.outcome {
    :cleared => was > 0 and now <= 0
    :still_over => now > 0
    :was_within => was <= 0 and now <= 0
  }
}

// One of the area's districts was trimmed.
pub spec fn is_touched(county: County, area: Area, before: [Int], after: [Int]) -> Bool {
  require before.size == county.districts.size and after.size == before.size

  any i in 0..before.size {
    after[i] < before[i] and county.districts[i].area_ids.has(area.id)
  }
}
