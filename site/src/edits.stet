// The changes that an analyst can make. Each returns a new county, so the old one can be kept.
import ./county { Area, County, District, Priority }

// Replaces the area that has this one's id, or else adds it.
pub fn with_area(take county: County, area: Area) -> County {
  match county.areas.find_where(it => it.id == area.id) {
    some(at) => county.areas[at] = area
    none => county.areas.push(area)
  }

  county
}

// The area leaves its districts' territories too.
pub fn without_area(take county: County, id: Int) -> County {
  county.areas.retain(area => area.id != id)
  for edit district in county.districts { _ = district.area_ids.swap_remove(id) }
  county
}

// Replaces the district that has this one's id, or else adds it.
pub fn with_district(take county: County, district: District) -> County {
  match county.districts.find_where(it => it.id == district.id) {
    some(at) => county.districts[at] = district
    none => county.districts.push(district)
  }

  county
}

pub fn without_district(take county: County, id: Int) -> County {
  county.districts.retain(district => district.id != id)
  county
}

pub fn with_priority(take county: County, id: Int, priority: Priority) -> County {
  if edit county.districts.first_where(it => it.id == id) is some(district) {
    district.priority = priority
  }

  county
}
