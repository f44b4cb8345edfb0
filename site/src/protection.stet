// How a district's protected rate fared.
import ./cuts { Schedule }

pub type Protection = untested | held | gave_way

// In one cut, a protection held if the cut got as far as its district and left it just that much.
pub fn in_cut(schedule: Schedule, at: Size, cut: Size) -> Protection {
  require at < schedule.county.districts.size and 1 <= cut <= schedule.cut_count()
  spec all = schedule.county.districts
  spec was = schedule.rates_before(cut)
  spec now = schedule.rates_after(cut)
  claim never panics
  claim (result == :gave_way) == (now[at] < was[at] and now[at] < all[at].protected_rate)
  claim (result == :held)
    == (all[at].area_ids.has(schedule.cut_area(cut).id)
      and 0 < now[at]
      and now[at] == min(was[at], all[at].protected_rate)
      and any i in 0..all.size {
        now[i] < was[i] and (all[i].priority <= all[at].priority or now[i] < all[i].protected_rate)
      })

  districts = schedule.county.districts
  before = schedule.rates_before(cut)
  after = schedule.rates_after(cut)
  protected = min(before[at], districts[at].protected_rate)
  if after[at] < protected { return :gave_way }
  area = schedule.cut_area(cut)
  if protected == 0 or after[at] > protected or not districts[at].covers(area) { return :untested }
  for i, other in districts {
    is_as_far = other.priority <= districts[at].priority or after[i] < other.protected_rate
    if after[i] < before[i] and is_as_far { return :held }
  }

  :untested
}

// What took a district below its protected rate. It's bill rounding only if it wasn't below before.
pub type Mark = cut_below | rounded_below

// A district that asked for less than its protected rate is only below it once it has been cut or
// rounded down.
pub fn mark(schedule: Schedule, at: Size) -> Mark? {
  require at < schedule.county.districts.size
  spec protected = schedule.county.districts[at].protected_rate
  spec requested = schedule.requested_rates()[at]
  claim never panics
  claim (result is not none)
    == (schedule.final_rates[at] < protected and schedule.final_rates[at] != requested)
  claim if result is some(found) {
    (found == :cut_below)
      == (schedule.unrounded_rates[at] < protected and schedule.unrounded_rates[at] != requested)
  }

  least = min(schedule.county.districts[at].protected_rate, schedule.requested_rates()[at])
  if schedule.final_rates[at] >= least { return none }
  if schedule.unrounded_rates[at] < least { :cut_below } else { :rounded_below }
}
