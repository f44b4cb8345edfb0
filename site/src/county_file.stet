// A county as it's kept in a file or in the browser.
import json { Json }
import ./county { Area, Cap, County, District, all_differ, are_listed, max_areas, max_districts }
import ./names

// Unlike a County, this may have flaws, since it may have been edited by hand.
pub data CountyFile {
  name: Text,
  cap: Cap,
  areas: List<Area>,
  districts: List<District>,
  gives_back: Bool = false,
  rounds_rates: Bool = false,
} where areas.size <= max_areas and districts.size <= max_districts

pub CountyFile is Json

pub data Flaw { reason: Text }

pub fn of(take county: County) -> CountyFile {
  County { name, cap, areas, districts, gives_back, rounds_rates } = take county
  CountyFile { name, cap, areas, districts, gives_back, rounds_rates }
}

pub fn write_county(county: County) -> Text { json.encode(of(county)) }

// A field that isn't known is refused, since it may be a misspelled cap.
pub fn read_county(text: Str) -> County {
  file = json.decode_strict<CountyFile>(text) catch error { fail Flaw { reason: "{error}" } }
  file.to_county()
}

pub fn CountyFile.to_county(self) -> County {
  claim never panics
  claim if succeeds { identical(of(result), self) }

  if not all_differ(@areas.map(area => area.id)) {
    fail Flaw { reason: "two areas have the same id" }
  }

  if not all_differ(@districts.map(district => district.id)) {
    fail Flaw { reason: "two districts have the same id" }
  }

  if names.is_blank(@name) { fail Flaw { reason: "it has no name" } }
  if @areas.any(area => names.is_blank(area.name)) { fail Flaw { reason: "an area has no name" } }
  if @districts.any(district => names.is_blank(district.name)) {
    fail Flaw { reason: "a district has no name" }
  }

  if not all_differ(@areas.map(area => names.key_of(area.name))) {
    fail Flaw { reason: "two areas have the same name" }
  }

  if not all_differ(@districts.map(district => names.key_of(district.name))) {
    fail Flaw { reason: "two districts have the same name" }
  }

  if @districts.first_where(it => not are_listed(it.area_ids, @areas)) is some(district) {
    fail Flaw { reason: "{district.name} covers an area that isn't listed" }
  }

  County {
    name: @name,
    cap: @cap,
    areas: @areas,
    districts: @districts,
    gives_back: @gives_back,
    rounds_rates: @rounds_rates,
  }
}

// The browser's save. It's none unless it gives a sound county.
pub fn read_save(text: Str) -> CountyFile? {
  claim if result is some(file) { file.to_county() succeeds }

  of(try (try json.try_decode<CountyFile>(text)).recovered())
}

// Open used to accept blank and repeated names, so a browser may still hold a county that has them.
// That's someone's work, so it's mended and not refused.
fn CountyFile.recovered(self) -> County? {
  claim if @to_county() returns county { identical(result, some(county)) }

  @to_county() catch _ {
    @with_names_mended().to_county() catch _ { none }
  }
}

fn CountyFile.with_names_mended(take self) -> CountyFile {
  if names.is_blank(@name) { @name = "County" }
  area_names = names.mended(@areas.map(area => area.name), "Area")
  for at, edit area in @areas { area.name = area_names[at] }
  district_names = names.mended(@districts.map(district => district.name), "District")
  for at, edit district in @districts { district.name = district_names[at] }
  self
}

// No county is refused when it's opened again, and none comes back changed.
pub proof fn opens_again(county: County) {
  claim identical(of(county).to_county(), county)
  claim read_county(write_county(county)) == county
  claim json.try_decode<CountyFile>(json.encode(of(county))) == of(county)

  if json.decode_strict<CountyFile>(json.encode(of(county))) returns file {
    equal_file_opens(county, file)
  }
}

// JSON gives back territories that are equal to the county's, but may not be identical.
proof fn equal_file_opens(county: County, file: CountyFile) {
  require file == of(county)
  claim file.to_county() succeeds

  prove file.areas == county.areas
  prove file.districts.map(it => it.id) == county.districts.map(it => it.id)
  prove file.districts.map(it => names.key_of(it.name))
    == county.districts.map(it => names.key_of(it.name))
  prove every it in file.districts { are_listed(it.area_ids, file.areas) }
}
