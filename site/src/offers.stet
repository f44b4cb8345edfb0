// The offer to give back, which Final rates makes while giving back is off.
import ./books
import ./cuts { Schedule }
import ./edits

// What turning on giving back would do. `given_back` is from before any rounding for the tax bill.
// `gain` is how much more the county would levy after it, and is negative if that's less.
pub data Offer { given_back: Int, gain: Int, falls: List<Fall> }

// The final rate of the district at this position, as it is and as it would be.
pub data Fall { key at: Size, now: Int, then: Int }

pub fn of(schedule: Schedule) -> Offer? {
  spec turned_on = cuts.schedule(edits.with_giving_back(schedule.county, true))
  spec now = schedule.final_rates
  spec then = turned_on.final_rates
  claim never panics
  claim (result is none) == (schedule.county.gives_back or books.of(turned_on).given_back == 0)
  claim if result is some(told) {
    told.given_back == books.of(turned_on).given_back
      and books.of(schedule).levied + told.gain == books.of(turned_on).levied
      and every fall in told.falls {
        fall.at < now.size
          and (fall.now, fall.then) == (now[fall.at], then[fall.at])
          and fall.then < fall.now
      }
  }

  // No district that would be worse off goes unnamed.
  claim if result is some(told) {
    every at in 0..now.size {
      then[at] >= now[at] or any fall in told.falls { fall.at == at }
    }
  }

  if schedule.county.gives_back { return none }
  taken_up = cuts.schedule(edits.with_giving_back(schedule.county, true))
  after = books.of(taken_up)
  if after.given_back == 0 { return none }
  falls = falls_between(schedule.final_rates, taken_up.final_rates)
  Offer { given_back: after.given_back, gain: after.levied - books.of(schedule).levied, falls }
}

fn falls_between(now: [Int], then: [Int]) -> List<Fall> {
  proved require now.size == then.size
  claim never panics
  claim every at in 0..now.size {
    then[at] >= now[at] or any fall in result { fall.at == at }
  }

  all = List.filled_by(now.size, at => Fall { at, now: now[at], then: then[at] })
  all.filter(fall => fall.then < fall.now)
}
