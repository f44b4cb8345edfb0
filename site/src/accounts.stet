// Where each dollar of a district's request went.
import ./county { Area, District, revenue }
import ./cuts { Schedule }

// What one cut took from a district. Cuts are numbered from 1, as they are on the page.
pub data Loss { key cut: Int, area: Area, before: Int, after: Int, dollars: Int }

// `rounding` is what was lost when the request was rounded down to a whole rate. `untaxed` is the
// request of a district that covers no area.
pub data Account {
  district: District,
  tax_base: Int,
  requested_rate: Int,
  rate: Int,
  levied: Int,
  rounding: Int,
  untaxed: Int,
  losses: List<Loss>,
}

pub fn Account.lost_to_cuts(self) -> Int { @losses.sum(loss => loss.dollars) }

// The loss is what its cut took from this district, and names the area that the cut was made for.
pub spec fn is_true_loss(schedule: Schedule, at: Size, tax_base: Int, loss: Loss) -> Bool {
  at < schedule.county.districts.size
    and 1 <= loss.cut <= schedule.cut_count()
    and identical(loss.area, schedule.county.areas[schedule.cut_areas[loss.cut - 1]])
    and loss.before == schedule.stages[loss.cut - 1][at]
    and loss.after == schedule.stages[loss.cut][at]
    and loss.dollars == loss.before * tax_base / 1_000_000 - loss.after * tax_base / 1_000_000
}

// The account of the district at this position, once `cuts_made` cuts have been made.
pub fn account(schedule: Schedule, at: Size, cuts_made: Size) -> Account {
  require at < schedule.county.districts.size and cuts_made <= schedule.cut_count()
  claim result.rate == schedule.stages[cuts_made][at]
  claim result.levied == result.rate * schedule.county.tax_base(result.district) / 1_000_000

  // Every dollar is explained, and nobody levies more than they asked for.
  claim identical(result.district, schedule.county.districts[at])
  claim result.district.request
    == result.levied + result.rounding + result.untaxed + result.losses.sum(loss => loss.dollars)
  claim 0 <= result.levied <= result.district.request
  claim result.rounding >= 0 and every loss in result.losses { loss.dollars >= 0 }
  claim every loss in result.losses { is_true_loss(schedule, at, result.tax_base, loss) }

  // Nothing else can hide in the rounding, which is at most what one unit raises, plus a dollar.
  claim result.tax_base == schedule.county.tax_base(result.district)
  claim result.rounding <= result.tax_base / 1_000_000 + 1
  claim result.untaxed == 0 or result.tax_base == 0

  district = schedule.county.districts[at]
  tax_base = schedule.county.tax_base(district)
  requested_rate = schedule.stages[0][at]

  // This is why the rounding is never negative.
  prove requested_rate * tax_base <= district.request * 1_000_000
  var levied = revenue(requested_rate, tax_base), losses = List<Loss>()
  untaxed = if tax_base == 0 { district.request } else { 0 }
  rounding = district.request - untaxed - levied
  for n in 0..cuts_made {
    invariant levied == schedule.stages[n][at] * tax_base / 1_000_000

    (before, after) = (schedule.stages[n][at], schedule.stages[n + 1][at])
    if after == before { continue }
    area = schedule.county.areas[schedule.cut_areas[n]]
    dollars = levied - revenue(after, tax_base)
    losses.push(Loss { cut: n + 1, area, before, after, dollars })
    levied -= dollars
  }

  rate = schedule.stages[cuts_made][at]
  Account { district, tax_base, requested_rate, rate, levied, rounding, untaxed, losses }
}

pub fn all(schedule: Schedule, cuts_made: Size) -> List<Account> {
  require cuts_made <= schedule.cut_count()

  List.filled_by(schedule.county.districts.size, at => account(schedule, at, cuts_made))
}

// A later cut can open up room in an area that was cut earlier. This is how much of its rate the
// district could then have back, if no other district took any.
pub fn room_to_restore(schedule: Schedule, at: Size) -> Int {
  require at < schedule.county.districts.size

  county = schedule.county
  rates = schedule.stages[schedule.cut_count()]
  var room = schedule.stages[0][at] - rates[at]
  for area in county.areas {
    if county.districts[at].covers(area) { room = min(room, -county.excess(area, rates)) }
  }

  room
}
