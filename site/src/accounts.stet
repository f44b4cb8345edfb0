// Where each dollar of a district's request went.
import ./county { Area, County, District, revenue }
import ./cuts { Schedule }
import ./law { over_cap }

// What one cut took from a district. Cuts are numbered from 1, as they are on the page.
// `elsewhere` is the part of `dollars` that the district's other areas would have paid.
pub data Loss { key cut: Int, area: Area, before: Int, after: Int, dollars: Int, elsewhere: Int }

// `lost_to_rounding` is what was lost when the request was rounded down to a whole rate. `untaxed`
// is the request of a district that covers no area. `bill_rounding` is what it gained, or lost if
// that's negative, when `unrounded_rate` was rounded for the tax bill.
pub data Account {
  district: District,
  tax_base: Int,
  requested_rate: Int,
  rate_after_cuts: Int,
  unrounded_rate: Int,
  final_rate: Int,
  lost_to_rounding: Int,
  untaxed: Int,
  lost_to_cuts: Int,
  losses: List<Loss>,
  given_back: Int,
  bill_rounding: Int,
  levied: Int,
}

// The loss is what its cut took from this district, and names the area that the cut was made for.
pub spec fn is_true_loss(schedule: Schedule, at: Size, tax_base: Int, loss: Loss) -> Bool {
  at < schedule.county.districts.size
    and 1 <= loss.cut <= schedule.cut_count()
    and identical(loss.area, schedule.cut_area(loss.cut))
    and loss.before == schedule.rates_before(loss.cut)[at]
    and loss.after == schedule.rates_after(loss.cut)[at]
    and loss.dollars == loss.before * tax_base / 1_000_000 - loss.after * tax_base / 1_000_000
    and schedule.county.districts[at].area_ids.has(loss.area.id)
    and loss.elsewhere == (loss.before - loss.after) * (tax_base - loss.area.value) / 1_000_000
}

pub spec fn cuts_that_lowered(schedule: Schedule, at: Size, cuts_made: Int) -> [Int] {
  require at < schedule.county.districts.size and 0 <= cuts_made <= schedule.cut_count()

  if cuts_made == 0 { return [] }
  earlier = cuts_that_lowered(schedule, at, cuts_made - 1)
  has_fallen = schedule.rates_after(cuts_made)[at] < schedule.rates_before(cuts_made)[at]
  if has_fallen { earlier + [cuts_made] } else { earlier }
}

// The account of the district at this position, after the cuts, any giving back and any bill
// rounding.
pub fn account(schedule: Schedule, at: Size) -> Account {
  require at < schedule.county.districts.size
  claim never panics
  claim result.requested_rate == schedule.requested_rates()[at]
  claim result.rate_after_cuts == schedule.rates_after_cuts()[at]
  claim result.unrounded_rate == schedule.unrounded_rates[at]
  claim result.final_rate == schedule.final_rates[at]
  claim result.levied == result.final_rate * schedule.county.tax_base(result.district) / 1_000_000

  // Every dollar is explained, and nobody levies more than they asked for.
  claim identical(result.district, schedule.county.districts[at])
  claim result.district.request + result.given_back + result.bill_rounding
    == result.levied
      + result.lost_to_rounding
      + result.untaxed
      + result.losses.sum(loss => loss.dollars)
  claim result.lost_to_cuts == result.losses.sum(loss => loss.dollars) and result.lost_to_cuts >= 0
  spec unrounded_levy = result.unrounded_rate * result.tax_base / 1_000_000
  claim result.given_back == unrounded_levy - result.rate_after_cuts * result.tax_base / 1_000_000
  claim result.bill_rounding == result.levied - unrounded_levy
  claim 0 <= result.given_back <= result.lost_to_cuts <= result.district.request
  claim 0 <= result.levied <= result.district.request
  claim result.lost_to_rounding >= 0 and every loss in result.losses { loss.dollars >= 0 }
  claim every loss in result.losses { is_true_loss(schedule, at, result.tax_base, loss) }

  // Each cut that lowered its rate is listed once, in order, even if it cost less than a dollar.
  claim result.losses.map(loss => loss.cut) == cuts_that_lowered(schedule, at, schedule.cut_count())
  claim result.losses.is_empty() == (result.rate_after_cuts == result.requested_rate)
  claim every loss in result.losses { 0 <= loss.elsewhere <= loss.dollars }

  // Nothing else can hide in either rounding, since each moves a rate by so little.
  claim result.tax_base == schedule.county.tax_base(result.district)
  claim result.lost_to_rounding <= result.tax_base / 1_000_000 + 1
  claim result.bill_rounding.abs() <= result.tax_base / 100_000 + 1
  claim result.untaxed == if result.tax_base == 0 { result.district.request } else { 0 }

  district = schedule.county.districts[at]
  tax_base = schedule.county.tax_base(district)
  requested_rate = schedule.requested_rates()[at]
  rate_after_cuts = schedule.rates_after_cuts()[at]
  unrounded_rate = schedule.unrounded_rates[at]
  final_rate = schedule.final_rates[at]

  // This is why `lost_to_rounding` is never negative.
  prove requested_rate * tax_base <= district.request * 1_000_000
  prove -10 * tax_base <= final_rate * tax_base - unrounded_rate * tax_base <= 10 * tax_base

  // From here on, a gain or a loss is the difference between what two of those rates raise.
  before_cuts = revenue(requested_rate, tax_base)
  after_cuts = revenue(rate_after_cuts, tax_base)
  before_bill_rounding = revenue(unrounded_rate, tax_base)
  levied = revenue(final_rate, tax_base)
  untaxed = if tax_base == 0 { district.request } else { 0 }
  Account {
    district,
    tax_base,
    requested_rate,
    rate_after_cuts,
    unrounded_rate,
    final_rate,
    lost_to_rounding: district.request - untaxed - before_cuts,
    untaxed,
    lost_to_cuts: before_cuts - after_cuts,
    losses: losses_of(schedule, at, tax_base),
    given_back: before_bill_rounding - after_cuts,
    bill_rounding: levied - before_bill_rounding,
    levied,
  }
}

fn losses_of(schedule: Schedule, at: Size, tax_base: Int) -> List<Loss> {
  require at < schedule.county.districts.size
  proved require tax_base == schedule.county.tax_base(schedule.county.districts[at])
  spec requested = schedule.requested_rates()[at]
  spec left = schedule.rates_after_cuts()[at]
  claim never panics
  claim result.map(loss => loss.cut) == cuts_that_lowered(schedule, at, schedule.cut_count())
  claim result.is_empty() == (left == requested)
  claim result.sum(loss => loss.dollars)
    == requested * tax_base / 1_000_000 - left * tax_base / 1_000_000
  claim every loss in result {
    is_true_loss(schedule, at, tax_base, loss) and 0 <= loss.elsewhere <= loss.dollars
  }

  var losses = List<Loss>()
  for n in 0..schedule.cut_count() {
    invariant losses.sum(loss => loss.dollars)
      == requested * tax_base / 1_000_000 - schedule.rates_after(n)[at] * tax_base / 1_000_000
    invariant losses.map(loss => loss.cut) == cuts_that_lowered(schedule, at, n)
    invariant schedule.rates_after(n)[at] <= requested
    invariant losses.is_empty() == (schedule.rates_after(n)[at] == requested)
    invariant every loss in losses { 0 <= loss.elsewhere <= loss.dollars }

    cut = n + 1
    (before, after) = (schedule.rates_before(cut)[at], schedule.rates_after(cut)[at])
    if after == before { continue }
    area = schedule.cut_area(cut)
    dollars = revenue(before, tax_base) - revenue(after, tax_base)
    elsewhere = revenue(before - after, tax_base - area.value)
    prove after < before and schedule.county.districts[at].covers(area)
    prove area.value <= tax_base

    // The other areas are only a part of the tax base, so they bear only a part of the loss.
    prove (before - after) * (tax_base - area.value) <= before * tax_base - after * tax_base
    prove 0 <= elsewhere <= dollars
    losses.push(Loss { cut, area, before, after, dollars, elsewhere })
  }

  losses
}

pub fn all(schedule: Schedule) -> List<Account> {
  claim never panics
  claim result.size == schedule.county.districts.size
  claim every at in 0..result.size { identical(result[at], account(schedule, at)) }

  List.filled_by(schedule.county.districts.size, at => account(schedule, at))
}

pub type Reason = is_lowest | lower_are_exhausted | lower_are_protected

// `excess` is how far the cut's area was over its cap.
pub data Cause { excess: Int, reason: Reason }

// Why a cut that lowered the district at this position reached it.
pub fn cause_of(schedule: Schedule, at: Size, cut: Size) -> Cause {
  require at < schedule.county.districts.size and 1 <= cut <= schedule.cut_count()
  spec districts = schedule.county.districts
  spec cut_area = schedule.cut_area(cut)
  spec before = schedule.rates_before(cut)
  spec after = schedule.rates_after(cut)
  claim never panics
  claim result.excess == over_cap(schedule.county, cut_area, before) and result.excess > 0

  // A lower priority counts even if it had nothing left to give.
  claim (result.reason == :is_lowest) == every other in districts {
    if other.area_ids.has(cut_area.id) { other.priority <= districts[at].priority }
  }

  // A district is only told that its lower priorities were exhausted if it has some, and they were.
  claim if result.reason == :lower_are_exhausted and after[at] < before[at] {
    (any other in districts { is_lower_in(cut_area, other, districts[at]) })
      and every i in 0..districts.size {
        if is_lower_in(cut_area, districts[i], districts[at]) { after[i] == 0 }
      }
  }

  claim if result.reason == :lower_are_protected and after[at] < before[at] {
    (any i in 0..districts.size {
      is_lower_in(cut_area, districts[i], districts[at]) and after[i] > 0
    })
      and every i in 0..districts.size {
        if is_lower_in(cut_area, districts[i], districts[at]) {
          after[i] <= districts[i].protected_rate
        }
      }
  }

  county = schedule.county
  area = schedule.cut_area(cut)
  left = schedule.rates_after(cut)
  priority = county.districts[at].priority
  proof law.lower_give_first(county, schedule.cut_area_at(cut), before, after)
  var reason = Reason.is_lowest
  for i, other in county.districts {
    invariant reason != :lower_are_protected
    invariant (reason == :lower_are_exhausted) == any done in 0..i {
      districts[done].covers(area) and districts[done].priority > priority
    }

    invariant every done in 0..i {
      if districts[done].covers(area) and districts[done].priority > priority { after[done] == 0 }
    }

    if not other.covers(area) or other.priority <= priority { continue }
    if left[i] > 0 {
      reason = :lower_are_protected
      break
    }

    reason = :lower_are_exhausted
  }

  Cause { excess: county.excess(area, schedule.rates_before(cut)), reason }
}

// `other` covers the area, and has a lower priority than `district`.
spec fn is_lower_in(area: Area, other: District, district: District) -> Bool {
  other.area_ids.has(area.id) and other.priority > district.priority
}

// A later cut can open up room in an area that was cut earlier. This is how much of its rate the
// district could then have back, if no other district took any. Giving back leaves it none.
// It's measured before any rounding for the tax bill, since that's when room goes back.
pub fn room_to_restore(schedule: Schedule, at: Size) -> Int {
  require at < schedule.county.districts.size
  spec unrounded = schedule.unrounded_rates
  spec restored = unrounded.with_item_at(at, unrounded[at] + result)
  claim never panics

  // Taking it would put no area over its cap, and wouldn't give the district more than it asked
  // for.
  claim result >= 0 and restored[at] <= schedule.requested_rates()[at]
  claim every area in schedule.county.areas { over_cap(schedule.county, area, restored) <= 0 }

  // One unit more would do one or the other.
  claim restored[at] == schedule.requested_rates()[at] or any area in schedule.county.areas {
    schedule.county.districts[at].area_ids.has(area.id)
      and over_cap(schedule.county, area, restored) == 0
  }

  county = schedule.county
  rates = schedule.unrounded_rates
  var room = schedule.requested_rates()[at] - rates[at]
  for n, area in county.areas {
    invariant 0 <= room <= schedule.requested_rates()[at] - rates[at]
    invariant every done in county.areas[..n] {
      if county.districts[at].covers(done) { over_cap(county, done, rates) + room <= 0 }
    }

    invariant room == schedule.requested_rates()[at] - rates[at] or any done in county.areas {
      county.districts[at].covers(done) and over_cap(county, done, rates) + room == 0
    }

    if county.districts[at].covers(area) { room = min(room, -county.excess(area, rates)) }
  }

  proof law.raising_one_rate(county, rates, at, room)
  room
}
