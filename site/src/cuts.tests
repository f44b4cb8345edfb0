import ./county { max_areas, max_districts, max_request, max_value }
import ./examples { district }
import ./fixtures {
  Sketch, east_and_west, protected_example, sharing_county, small_county, squeezed_county,
  tied_county,
}

test "the small county takes the two cuts that were worked by hand" {
  made = schedule(small_county())
  expect made.cut_areas == [1, 0]
  expect made.stages[1] == [6_000, 667, 3_000, 333]
  expect made.stages[2] == [6_000, 667, 2_500, 0]
}

test "an area is chosen by how far it's over its own cap, and not by its total" {
  var county = small_county()
  county.areas[2].own_cap = 5_000
  expect schedule(county).cut_areas[0] == 2
}

test "of two areas that are equally far over, the first goes first" {
  var county = small_county()
  county.areas[0].own_cap = 8_000
  expect schedule(county).cut_areas == [0]
}

test "the order of two areas that tie can decide whether a district keeps its levy" {
  county = tied_county()
  expect schedule(county).rates_after_cuts() == [4_000, 0]
  expect schedule(County { ..county, areas: county.areas.reversed() }).rates_after_cuts()
    == [4_000, 1_000]
}

test "an area that's exactly at its cap isn't cut" {
  var county = County { ..small_county(), cap: 12_000 }
  county.areas[0].own_cap = none
  expect schedule(county).cut_areas.is_empty()
}

test "a county with no areas or no districts needs no cuts" {
  var landless = small_county()
  for edit one in landless.districts { one.area_ids = Set() }
  expect schedule(County { ..landless, areas: [] }).stages[0] == [0, 0, 0, 0]
  expect schedule(County { ..small_county(), districts: [] }).cut_areas.is_empty()
}

test "the largest requests don't overflow, on the smallest tax base or the largest" {
  areas = List.filled_by(each(1, max_areas), id => Area { id, name: "A{id}", value: 1 })
  var county = County { name: "Extreme", cap: 1_000, areas, districts: [] }
  if each(true, false) {
    for edit area in county.areas { area.value = max_value }
  }

  everywhere = county.areas.map(area => area.id)
  county.districts =
    List.filled_by(max_districts, id => district(id, "D{id}", :fire, max_request, 1, everywhere))
  expect schedule(county).stages[1] == List.filled(max_districts, 10)
}

test "protecting Lake Parks moves the example's cuts onto others, and saves one of them" {
  made = schedule(protected_example())
  expect made.cut_areas.map(at => made.county.areas[at].name)
    == ["Millbrook", "Cedar Flat", "Old Town"]
  expect made.stages[1][7..] == [743, 836]
  expect made.stages[3][5..] == [403, 463, 500, 500]
}

test "a priority gives in proportion to what's unprotected, and a protection lifts no rate" {
  expect schedule(sharing_county()).stages[1..] == [[4_000, 1_333, 667]]
}

test "one cut takes all that's unprotected, and then protected rates from the lowest priority" {
  expect schedule(squeezed_county()).stages[1..] == [[4_000, 1_000, 0]]
}

test "even the highest priority's protection gives way to a cap" {
  expect schedule(east_and_west()).stages[1..] == [[5_000, 1_500, 500], [4_500, 1_500, 500]]
}

test "protected rates of one priority give in proportion to what each still has" {
  // Parks asks for only 1.000 of its 9.000, so it gives a quarter of the 2.000.
  county = fixtures.round_county(
    [("Town", 2_000)],
    [
      district(1, "Parks", :park, 1_000_000, 1, [1], protected_rate: 9_000),
      district(2, "Fire", :fire, 5_000_000, 1, [1], protected_rate: 3_000),
    ],
  )
  expect schedule(county).stages[1] == [500, 1_500]
}

test "the steps are the requests, each cut and any giving back, which changes none of the cuts" {
  off = schedule(examples.alder_county())
  on = schedule(fixtures.giving(off.county))
  expect on.stages == off.stages
  expect (off.last_step(), on.last_step()) == (4, 5)
  expect [0, 1, 4, 5].map(n => on.step(n)) == [:requests, :cut(1), :cut(4), :giving_back]
  expect on.step_after(4) == some(:giving_back)
  expect on.step_after(5) is none and off.step_after(4) is none
}

test "bill rounding changes no step" (sketch: Sketch, gives_back: Bool) {
  off = schedule(County { ..sketch.county(), gives_back })
  on = schedule(fixtures.billed(off.county))
  expect (on.stages, on.cut_areas, on.unrounded_rates, on.stops)
    == (off.stages, off.cut_areas, off.final_rates, off.stops)
  expect on.last_step() == off.last_step()
}

test "every cut is the one that a slow, plain model makes" (sketch: Sketch) {
  county = sketch.county()
  var rates = county.requested_rates()
  var stages: List<List<Int>> = [rates]
  while county.areas.min_by(area => -plain_excess(county, area, rates)) is some(area)
      and plain_excess(county, area, rates) > 0 {
    for floors in [
      county.districts.map(it => Int(it.protected_rate)),
      county.districts.map(_ => 0),
    ] {
      for priority in reverse 1..4 { trim_plainly(county, area, priority, floors, edit rates) }
    }

    stages.push(rates)
  }

  expect schedule(county).stages == stages
}

fn plain_excess(county: County, area: Area, rates: [Int]) -> Int {
  var excess = -(area.own_cap else county.cap)
  for i, one in county.districts {
    if one.area_ids.has(area.id) { excess += rates[i] }
  }

  excess
}

// Takes a unit at a time from whichever district of this priority is furthest short of its part.
// None goes below its floor.
fn trim_plainly(county: County, area: Area, priority: Int, floors: [Int], edit rates: List<Int>) {
  var members = List<Int>()
  for i, one in county.districts {
    if one.priority == priority and one.area_ids.has(area.id) and rates[i] > floors[i] {
      members.push(i)
    }
  }

  before = copy rates
  whole = members.sum(i => before[i] - floors[i])
  amount = min(whole, plain_excess(county, area, before))
  for _ in 0..amount {
    next = members.min_by(i => (before[i] - rates[i]) * whole - amount * (before[i] - floors[i]))
    rates[next else panic("somebody has a rate")] -= 1
  }
}
