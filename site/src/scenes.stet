// What the chart shows of one step, which is the same in every strip.
import ./county { County }
import ./cuts { Schedule }

// A district has a piece in each area that it covers. Animating more than this stalls the page.
const most_moving_pieces = 1_000

// `before` and `rates` are the rates on either side of the step. `cut_area` is the position of the
// area that it cut, and `top` is the rate at the top of the towers' scale.
pub data Scene {
  before: List<Int>,
  rates: List<Int>,
  cut_area: Size?,
  is_giving_back: Bool,
  top: Int,
  is_still: Bool,
}

pub fn of(schedule: Schedule, step: Size) -> Scene {
  county = schedule.county
  before = schedule.rates_at(max(step - 1, 0))
  Scene {
    before,
    rates: schedule.rates_at(step),
    cut_area: if schedule.step(step) is :cut(cut) { schedule.cut_area_at(cut) } else { none },
    is_giving_back: schedule.step(step) == :giving_back,
    top: top_of_scale(county, schedule.requested_rates(), before),
    is_still: county.districts.sum(district => district.area_ids.size) > most_moving_pieces,
  }
}

// The scale holds still from cut to cut, unless an outsized request would flatten the later steps.
fn top_of_scale(county: County, requested: [Int], shown: [Int]) -> Int {
  highest_cap = county.areas.map(area => county.cap_of(area)).max() else 0
  steady = tallest(county, requested).clamp(highest_cap, 2 * highest_cap)
  max(steady, tallest(county, shown))
}

fn tallest(county: County, rates: [Int]) -> Int {
  county.areas.map(area => county.total_rate(area, rates)).max() else 0
}
