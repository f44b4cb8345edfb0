// What one cut did, to the districts of its own area and to the other areas that they cover.
import ./county { Area, County, District, lowest_priority, revenue }
import ./cuts { Schedule }

pub data Trim { district: District, before: Int, after: Int, dollars: Int }

// The area's districts that have one priority.
pub data Tier { key priority: Int, trims: List<Trim> }

pub type Outcome = cleared | still_over | was_within
pub data Ripple { area: Area, fall: Int, excess: Int }

// `tiers` runs from the area's lowest priority to the highest that the cut reached.
pub data Effects { area: Area, excess: Int, tiers: List<Tier>, ripples: List<Ripple> }

pub fn Tier.had(self) -> Int { @trims.sum(trim => trim.before) }

pub fn Tier.gave(self) -> Int { @trims.sum(trim => trim.before - trim.after) }

pub fn Ripple.outcome(self) -> Outcome {
  if @excess > 0 { :still_over } else if @excess + @fall > 0 { :cleared } else { :was_within }
}

// Cuts are numbered from 1.
pub fn of_cut(schedule: Schedule, cut: Size) -> Effects {
  require 1 <= cut <= schedule.cut_count()

  county = schedule.county
  before = schedule.stages[cut - 1]
  after = schedule.stages[cut]
  area = county.areas[schedule.cut_areas[cut - 1]]
  Effects {
    area,
    excess: county.excess(area, before),
    tiers: tiers_reached(county, area, before, after),
    ripples: ripples_from(county, area, before, after),
  }
}

fn tiers_reached(county: County, area: Area, before: [Int], after: [Int]) -> List<Tier> {
  var tiers =
    List.filled_by(lowest_priority, n => Tier { priority: lowest_priority - n, trims: [] })
  for at, district in county.districts {
    if not district.covers(area) { continue }
    tax_base = county.tax_base(district)
    dollars = revenue(before[at], tax_base) - revenue(after[at], tax_base)
    trim = Trim { district, before: before[at], after: after[at], dollars }
    tiers[lowest_priority - district.priority].trims.push(trim)
  }

  highest = tiers.find_last_where(tier => tier.gave() > 0) else panic("every cut takes something")
  tiers[..highest + 1].filter(tier => not tier.trims.is_empty())
}

fn ripples_from(county: County, origin: Area, before: [Int], after: [Int]) -> List<Ripple> {
  var ripples = List<Ripple>()
  for area in county.areas {
    excess = county.excess(area, after)
    fall = county.excess(area, before) - excess
    if fall > 0 and area.id != origin.id { ripples.push(Ripple { area, fall, excess }) }
  }

  ripples
}
