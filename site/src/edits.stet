// The changes that an analyst can make. Each returns a new county, so the old one can be kept.
import ./county { Area, County }

// Replaces the area that has this one's id, or else adds it.
pub fn with_area(take county: County, area: Area) -> County {
  match county.areas.find_where(it => it.id == area.id) {
    some(at) => county.areas[at] = area
    none => county.areas.push(area)
  }

  county
}

// The area leaves its districts' territories too.
pub fn without_area(take county: County, id: Int) -> County {
  county.areas.retain(area => area.id != id)
  for edit district in county.districts { _ = district.area_ids.swap_remove(id) }
  county
}
