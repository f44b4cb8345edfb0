// A county as it's kept in a file or in the browser.
import json { Json }
import ./county { Area, Cap, County, District, all_differ, are_listed, max_areas, max_districts }

// Unlike a County, this may have flaws, since it may have been edited by hand.
pub data CountyFile { name: Text, cap: Cap, areas: List<Area>, districts: List<District> }
  where areas.size <= max_areas and districts.size <= max_districts

pub CountyFile is Json

pub data Flaw { reason: Text }

pub fn of(take county: County) -> CountyFile {
  County { name, cap, areas, districts } = take county
  CountyFile { name, cap, areas, districts }
}

pub fn CountyFile.to_county(self) -> County {
  claim never panics
  claim if succeeds { identical(of(result), self) }

  if not all_differ(@areas.map(area => area.id)) {
    fail Flaw { reason: "two areas have the same id" }
  }

  if not all_differ(@districts.map(district => district.id)) {
    fail Flaw { reason: "two districts have the same id" }
  }

  if @districts.first_where(it => not are_listed(it.area_ids, @areas)) is some(district) {
    fail Flaw { reason: "{district.name} covers an area that isn't listed" }
  }

  County { name: @name, cap: @cap, areas: @areas, districts: @districts }
}

// No county is refused when it's opened again, and none comes back changed.
pub proof fn opens_again(county: County) {
  claim identical(of(county).to_county(), county)
  claim json.try_decode<CountyFile>(json.encode(of(county))) == of(county)
}
