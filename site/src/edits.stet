// The changes that an analyst can make. Each returns a new county, so the old one can be kept.
// A change that broke one of a county's conditions would panic, and it's proved that none can.
import extra/sortable/moves { Move }
import ./county { Area, Cap, County, District, Priority, are_listed, max_areas, max_districts }
import ./names

pub fn has_room_for_area(county: County, id: Int) -> Bool {
  county.areas.size < max_areas or county.areas.any(area => area.id == id)
}

pub fn has_room_for_district(county: County, id: Int) -> Bool {
  county.districts.size < max_districts or county.districts.any(district => district.id == id)
}

// The names that the area with this id can't have.
pub fn other_area_names(county: County, id: Int) -> List<Text> {
  county.areas.filter(area => area.id != id).map(area => area.name)
}

pub fn other_district_names(county: County, id: Int) -> List<Text> {
  county.districts.filter(district => district.id != id).map(district => district.name)
}

pub fn with_name_and_cap(county: County, name: Str, cap: Cap) -> County {
  proved require not names.is_blank(name)
  claim never panics
  claim result.name == name and result.cap == cap
  claim (result.areas, result.districts) == (county.areas, county.districts)
  claim (result.gives_back, result.rounds_rates) == (county.gives_back, county.rounds_rates)

  County { ..county, name, cap }
}

pub fn with_giving_back(county: County, gives_back: Bool) -> County {
  claim never panics
  claim (result.gives_back, result.rounds_rates) == (gives_back, county.rounds_rates)
  claim (result.name, result.cap) == (county.name, county.cap)
  claim (result.areas, result.districts) == (county.areas, county.districts)

  County { ..county, gives_back }
}

pub fn with_bill_rounding(county: County, rounds_rates: Bool) -> County {
  claim never panics
  claim (result.gives_back, result.rounds_rates) == (county.gives_back, rounds_rates)
  claim (result.name, result.cap) == (county.name, county.cap)
  claim (result.areas, result.districts) == (county.areas, county.districts)

  County { ..county, rounds_rates }
}

// Replaces the area that has this one's id, or else adds it.
pub fn with_area(county: County, area: Area) -> County {
  proved require has_room_for_area(county, area.id)
  proved require names.is_free(area.name, other_area_names(county, area.id))
  claim never panics
  claim result.areas.has(area)
  claim result.areas.filter(it => it.id != area.id) == county.areas.filter(it => it.id != area.id)
  claim (result.name, result.cap, result.districts) == (county.name, county.cap, county.districts)
  claim (result.gives_back, result.rounds_rates) == (county.gives_back, county.rounds_rates)

  // Their order settles ties, so none moves, and a new one comes last.
  claim every at, was in county.areas { result.areas.get(at)?.id == was.id }

  prove every it in county.areas {
    it.id == area.id or names.key_of(it.name) != names.key_of(area.name)
  }

  var areas = county.areas
  match areas.find_where(it => it.id == area.id) {
    some(at) => areas[at] = area
    none => areas.push(area)
  }

  prove areas.all_distinct(it => it.id)
  prove areas.all_distinct(it => names.key_of(it.name))
  County { ..county, areas }
}

// The area leaves its districts' territories too.
pub fn without_area(county: County, id: Int) -> County {
  claim never panics
  claim result.areas == county.areas.filter(area => area.id != id)
  claim (result.name, result.cap) == (county.name, county.cap)
  claim (result.gives_back, result.rounds_rates) == (county.gives_back, county.rounds_rates)
  claim result.districts.size == county.districts.size
  claim every i, was in county.districts {
    now = result.districts[i]
    identical(now, District { ..was, area_ids: now.area_ids }) and every other: Int {
      now.area_ids.has(other) == (other != id and was.area_ids.has(other))
    }
  }

  areas = county.areas.filter(area => area.id != id)
  districts = county.districts.map(district => withdrawn_from(id, district))
  prove districts.map(it => it.id) == county.districts.map(it => it.id)
  County { ..county, areas, districts }
}

fn withdrawn_from(area_id: Int, take district: District) -> District {
  district.area_ids.swap_remove(area_id)
  district
}

// Replaces the district that has this one's id, or else adds it.
pub fn with_district(county: County, district: District) -> County {
  proved require has_room_for_district(county, district.id)
  proved require names.is_free(district.name, other_district_names(county, district.id))
  proved require are_listed(district.area_ids, county.areas)
  claim never panics
  claim result.districts.has(district)
  claim result.districts.filter(it => it.id != district.id)
    == county.districts.filter(it => it.id != district.id)
  claim (result.name, result.cap, result.areas) == (county.name, county.cap, county.areas)
  claim (result.gives_back, result.rounds_rates) == (county.gives_back, county.rounds_rates)
  claim every at, was in county.districts { result.districts.get(at)?.id == was.id }

  prove every it in county.districts {
    it.id == district.id or names.key_of(it.name) != names.key_of(district.name)
  }

  var districts = county.districts
  match districts.find_where(it => it.id == district.id) {
    some(at) => districts[at] = district
    none => districts.push(district)
  }

  prove districts.all_distinct(it => it.id)
  prove districts.all_distinct(it => names.key_of(it.name))
  County { ..county, districts }
}

pub fn without_district(county: County, id: Int) -> County {
  claim never panics
  claim result.districts == county.districts.filter(district => district.id != id)
  claim (result.name, result.cap, result.areas) == (county.name, county.cap, county.areas)
  claim (result.gives_back, result.rounds_rates) == (county.gives_back, county.rounds_rates)

  County { ..county, districts: county.districts.filter(district => district.id != id) }
}

// The district takes this priority, and the place in its row where it was dropped.
pub fn with_move(county: County, move: Move<Int>, priority: Priority) -> County {
  claim never panics
  claim is_permutation(result.districts, county.districts.map(it => if it.id == move.id {
    District { ..it, priority }
  } else {
    it
  }))

  claim result.districts.filter(it => it.id != move.id)
    == county.districts.filter(it => it.id != move.id)

  spec is_listed = county.districts.any(it => it.id == move.id)
  claim if is_listed and move.before is none { result.districts.last()?.id == move.id }
  claim if is_listed
      and move.before is some(next)
      and next != move.id
      and county.districts.any(it => it.id == next) {
    any at in 1..result.districts.size {
      result.districts[at - 1].id == move.id and result.districts[at].id == next
    }
  }

  claim (result.name, result.cap, result.areas) == (county.name, county.cap, county.areas)
  claim (result.gives_back, result.rounds_rates) == (county.gives_back, county.rounds_rates)

  var districts =
    county.districts.map(it => if it.id == move.id { District { ..it, priority } } else { it })
  spec unmoved = districts
  prove unmoved.all_distinct(it => it.id)
  prove unmoved.all_distinct(it => names.key_of(it.name))
  move.apply(edit districts, district => district.id)

  // A move only reorders the districts, so their ids and names still differ.
  proof permutation_distinct(districts, unmoved, it => it.id)
  proof permutation_distinct(districts, unmoved, it => names.key_of(it.name))
  proof permutation_has_same_items(districts, unmoved)
  County { ..county, districts }
}
