// What an analyst enters, and how a request becomes a rate.
import ./law
import ./names
import ./shares

// A rate is a whole number of units. One unit raises $1 from this many dollars of assessed value,
// so it's a thousandth of a mill.
pub const dollars_per_unit = 1_000_000

// These limits keep every sum within an Int, and the chart within what a browser can draw.
pub const max_areas = 200
pub const max_districts = 100
pub const max_value = 1_000_000_000_000
pub const max_request = 50_000_000_000
pub const lowest_priority = 20

// The rate that the largest request needs, on a territory that's worth $1.
pub const max_rate = max_request * dollars_per_unit

pub type Value = Int where 1 <= it <= max_value
pub type Request = Int where 0 <= it <= max_request

// The highest cap would take all that a property is worth.
pub type Cap = Int where 0 <= it <= dollars_per_unit

// Any rate that an analyst enters, such as a protected rate, has that same range.
pub type EnteredRate = Cap

// Priority 1 is the highest, so a larger number is cut sooner.
pub type Priority = Int where 1 <= it <= lowest_priority

pub table Kind | label: Str {
  school       | "School"
  fire         | "Fire"
  park         | "Park"
  library      | "Library"
  hospital     | "Hospital"
  other        | "Other"
}

// A neighborhood in which every property pays the same districts.
pub data Area { key id: Int, name: Text, value: Value, own_cap: Cap? = none }

// The protected rate is zero for a district that has none.
pub data District {
  key id: Int,
  name: Text,
  kind: Kind,
  request: Request,
  priority: Priority,
  area_ids: Set<Int>,
  protected_rate: EnteredRate = 0,
}

// Every county is sound. `edits` and `county_file` are proved to keep these conditions, and any
// other code that makes or changes a county is checked as it runs.
pub data County {
  name: Text,
  cap: Cap,
  areas: List<Area>,
  districts: List<District>,
  gives_back: Bool = false,
  rounds_rates: Bool = false,
}
  where areas.size <= max_areas and districts.size <= max_districts,
    all_differ(areas.map(area => area.id)),
    all_differ(districts.map(district => district.id)),
    every district in districts { are_listed(district.area_ids, areas) },
    not names.is_blank(name),
    every area in areas { not names.is_blank(area.name) },
    every district in districts { not names.is_blank(district.name) },
    all_differ(areas.map(area => names.key_of(area.name))),
    all_differ(districts.map(district => names.key_of(district.name)))

pub fn all_differ<T: Key + Copy>(keys: [T]) -> Bool {
  claim result == keys.all_distinct(key => key)

  Set.of(keys).size == keys.size
}

pub fn are_listed(ids: Set<Int>, areas: [Area]) -> Bool {
  claim result == every id in ids {
    any area in areas { area.id == id }
  }

  listed = Set.of(areas.map(area => area.id))
  ids.all(id => listed.has(id))
}

pub fn District.covers(self, area: Area) -> Bool { @area_ids.has(area.id) }

pub fn County.cap_of(self, area: Area) -> Cap { area.own_cap else @cap }

// The districts' positions, from the highest priority to the lowest.
pub fn County.by_priority(self) -> List<Size> {
  List.filled_by(@districts.size, at => Size(at)).sorted_by(at => @districts[at].priority)
}

// The positions of the areas that a district covers.
pub fn County.territory(self, district: District) -> List<Size> {
  List.filled_by(@areas.size, at => Size(at)).filter(at => district.covers(@areas[at]))
}

// The assessed value of a district's whole territory.
pub fn County.tax_base(self, district: District) -> Int {
  claim result == law.taxable(self, district)
  claim 0 <= result <= max_areas * max_value

  @areas.sum(area => if district.covers(area) { area.value } else { 0 })
}

// The highest rate that raises no more than the request. A district with no territory has no rate.
pub fn rate_for(request: Request, tax_base: Int) -> Int {
  require tax_base >= 0
  claim result >= 0
  claim result * tax_base <= request * dollars_per_unit
  claim if tax_base == 0 {
    result == 0
  } else {
    (result + 1) * tax_base > request * dollars_per_unit
  }

  if tax_base == 0 { 0 } else { request * dollars_per_unit / tax_base }
}

// What a rate raises, rounded down to a dollar.
pub fn revenue(rate: Int, tax_base: Int) -> Int { Int(i128(rate) * tax_base / dollars_per_unit) }

// Here and elsewhere, a list of rates has one for each district, in the county's order. There's
// nowhere to keep a second rate for part of a district's territory.
pub fn County.requested_rates(self) -> List<Int> {
  claim never panics
  claim law.are_within_requests(self, result)
  claim result.size == @districts.size
  claim every i in 0..result.size {
    result[i] == rate_for(@districts[i].request, @tax_base(@districts[i]))
  }

  @districts.map(district => rate_for(district.request, @tax_base(district)))
}

// The part of each rate that's within its district's protected rate.
pub fn County.protected_parts(self, rates: [Int]) -> List<Int> {
  require rates.size == @districts.size
  claim result == law.protected(self, rates)
  claim result.size == rates.size

  List.filled_by(rates.size, i => min(rates[i], @districts[i].protected_rate))
}

// What each district charges in an area.
pub fn County.charges(self, area: Area, rates: [Int]) -> List<Int> {
  require rates.size == @districts.size
  claim result == law.charged(self, area, rates)

  List.filled_by(rates.size, i => if @districts[i].covers(area) { rates[i] } else { 0 })
}

pub fn County.total_rate(self, area: Area, rates: [Int]) -> Int {
  require rates.size == @districts.size and every rate in rates { 0 <= rate <= max_rate }
  claim never panics
  claim result == law.charged(self, area, rates).sum()
  claim 0 <= result <= max_districts * max_rate

  charges = @charges(area, rates)
  proof sum_bounds(charges, charge => charge, 0, max_rate)
  shares.total(charges)
}

// How far an area is over its cap. This is negative if it has room to spare.
pub fn County.excess(self, area: Area, rates: [Int]) -> Int {
  require rates.size == @districts.size and every rate in rates { 0 <= rate <= max_rate }
  claim never panics
  claim result == law.over_cap(self, area, rates)
  claim -dollars_per_unit <= result <= max_districts * max_rate

  @total_rate(area, rates) - @cap_of(area)
}
