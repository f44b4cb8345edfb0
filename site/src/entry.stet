// Reads what's typed into the forms, or says what's wrong with it.
import unicode
import ./county {
  Area, Cap, County, District, EnteredRate, Kind, Priority, max_areas, max_districts, max_request,
  max_value,
}
import ./edits
import ./figures { dollars, mills }
import ./names

pub type Field = name | amount | cap | areas | protected_rate
pub data Problem { field: Field, message: Text }

pub const no_room_for_areas = "A county can have at most {max_areas} areas."
pub const no_room_for_districts = "A county can have at most {max_districts} districts."

// Reads whole dollars, such as "$1,250,000", "750k" or "1.25m".
fn read_dollars(typed: Str) -> Int? {
  lowered = unicode.trim(typed).lower_ascii()
  text = lowered.strip_prefix("$") else lowered
  if text.strip_suffix("k") is some(number) { return read_scaled(number.trim(), 3) }
  if text.strip_suffix("m") is some(number) { return read_scaled(number.trim(), 6) }
  if text.strip_suffix("b") is some(number) { return read_scaled(number.trim(), 9) }
  read_scaled(text.trim(), 0)
}

// Reads a number, and moves its point to the right by `places`. Nothing is ever rounded, so this is
// none if a fraction is left.
fn read_scaled(number: Str, places: Size) -> Int? {
  if number is "" | "." { return none }
  (whole, after_point) = number.cut('.')
  fraction = (after_point else "").pad_end(places, fill: '0')
  if not has_commas_in_place(whole) or fraction.bytes[places..].any(c => c != '0') { return none }
  "{whole.replace(",", "")}{fraction.first_bytes(places)}".parse_digits(10)
}

// A comma only separates thousands, so that a decimal comma isn't taken for a far larger number.
fn has_commas_in_place(whole: Str) -> Bool {
  (first, some(rest)) = whole.cut(',') else return true
  1 <= first.size <= 3 and first[0] != '0' and rest.split(',').all(group => group.size == 3)
}

pub fn read_rate(typed: Str, field: Field) -> EnteredRate {
  claim never panics

  if not typed.has(',')
      and read_scaled(unicode.trim(typed), 3) is some(units)
      and EnteredRate.of(units) is some(rate) {
    return rate
  }

  fail Problem { field, message: "Enter 0 to 1000 mills, with up to three decimals." }
}

pub fn read_name(typed: Str, taken: [Text]) -> Text {
  claim succeeds == names.is_free(unicode.trim(typed), taken)
  claim if succeeds { result == unicode.trim(typed) }

  name = unicode.trim(typed)
  if names.is_blank(name) { fail Problem { field: :name, message: "Enter a name." } }
  if not names.is_free(name, taken) {
    fail Problem { field: :name, message: "That name is already in use." }
  }

  name
}

fn read_amount(typed: Str, least: Int, most: Int) -> Int {
  if read_dollars(typed) is some(amount) and least <= amount <= most { return amount }
  message = "Enter whole dollars, from {dollars(least)} to {dollars(most)}."
  fail Problem { field: :amount, message }
}

fn out_of_date() -> Problem {
  Problem { field: :name, message: "Another tab has changed this. Cancel, and open it again." }
}

// In each entry, `shown` is what its form was filled in from. The county may have changed since, in
// another tab.
pub data CountyEntry { shown: (Text, Cap), name: Text, cap: Text }

pub fn of_county(county: County) -> CountyEntry {
  CountyEntry { shown: (county.name, county.cap), name: county.name, cap: mills(county.cap) }
}

pub fn CountyEntry.saved_in(self, county: County) -> County {
  claim never panics
  claim if @shown == (county.name, county.cap) {
    succeeds == (read_name(@name, []) succeeds and read_rate(@cap, :cap) succeeds)
  }

  claim if succeeds {
    result == edits.with_name_and_cap(county, read_name(@name, []), read_rate(@cap, :cap))
  }

  // No form replaces or deletes anything but what it showed.
  claim if succeeds { @shown == (county.name, county.cap) }

  if @shown != (county.name, county.cap) { fail out_of_date() }
  edits.with_name_and_cap(county, read_name(@name, []), read_rate(@cap, :cap))
}

pub data AreaEntry {
  id: Int,
  shown: Area? = none,
  name: Text = "",
  value: Text = "",
  cap: Text = "",
}

pub fn of_area(area: Area) -> AreaEntry {
  cap = area.own_cap.map(rate => mills(rate)) else ""
  AreaEntry { id: area.id, shown: area, name: area.name, value: area.value.with_commas(), cap }
}

fn AreaEntry.is_current(self, county: County) -> Bool {
  claim result == match @shown {
    some(area) => area.id == @id and county.areas.has(area)
    none => every area in county.areas { area.id != @id }
  }

  county.areas.first_where(area => area.id == @id) == @shown
}

// The county as it is once this entry is saved.
pub fn AreaEntry.saved_in(self, county: County) -> County {
  claim never panics
  claim succeeds
    == (@is_current(county) and edits.has_room_for_area(county, @id) and @to_area(county) succeeds)
  claim if succeeds { result == edits.with_area(county, @to_area(county)) }
  claim if succeeds {
    every area in county.areas { result.areas.has(area) or @shown == area }
  }

  if not @is_current(county) { fail out_of_date() }

  // The county may have filled up in another tab since the form was opened.
  if not edits.has_room_for_area(county, @id) {
    fail Problem { field: :name, message: no_room_for_areas }
  }

  edits.with_area(county, @to_area(county))
}

pub fn AreaEntry.deleted_from(self, county: County) -> County {
  claim never panics
  claim succeeds == @is_current(county)
  claim if succeeds { result == edits.without_area(county, @id) }
  claim if succeeds {
    every area in county.areas { result.areas.has(area) or @shown == area }
  }

  if not @is_current(county) { fail out_of_date() }
  edits.without_area(county, @id)
}

fn AreaEntry.to_area(self, county: County) -> Area {
  claim succeeds
    == (names.is_free(unicode.trim(@name), edits.other_area_names(county, @id))
      and (read_dollars(@value) is some(amount) and 1 <= amount <= max_value)
      and (@cap.is_blank() or read_rate(@cap, :cap) succeeds))
  claim if succeeds {
    result.id == @id
      and result.name == unicode.trim(@name)
      and read_dollars(@value) == result.value
      and if @cap.is_blank() {
        result.own_cap is none
      } else {
        result.own_cap == read_rate(@cap, :cap)
      }
  }

  name = read_name(@name, edits.other_area_names(county, @id))
  value = read_amount(@value, 1, max_value)
  Area { id: @id, name, value, own_cap: if @cap.is_blank() { none } else { read_rate(@cap, :cap) } }
}

// `area_text` is what's been typed to find an area, and not yet picked.
pub data DistrictEntry {
  id: Int,
  shown: District? = none,
  name: Text = "",
  kind: Kind = :school,
  request: Text = "",
  priority: Priority = 1,
  area_ids: Set<Int> = Set(),
  area_text: Text = "",
  protected_rate: Text = "",
}

pub fn of_district(shown: District) -> DistrictEntry {
  District { id, name, kind, request, priority, area_ids, protected_rate } = shown
  DistrictEntry {
    id,
    shown,
    name,
    kind,
    request: request.with_commas(),
    priority,
    area_ids,
    protected_rate: if protected_rate == 0 { "" } else { mills(protected_rate) },
  }
}

fn DistrictEntry.is_current(self, county: County) -> Bool {
  claim result == match @shown {
    some(district) => district.id == @id and county.districts.has(district)
    none => every district in county.districts { district.id != @id }
  }

  county.districts.first_where(district => district.id == @id) == @shown
}

pub fn DistrictEntry.saved_in(self, county: County) -> County {
  claim never panics
  claim succeeds
    == (@is_current(county)
      and edits.has_room_for_district(county, @id)
      and @to_district(county) succeeds)
  claim if succeeds { result == edits.with_district(county, @to_district(county)) }
  claim if succeeds {
    every one in county.districts { result.districts.has(one) or @shown == one }
  }

  // No area's name that was typed is dropped.
  claim if succeeds { names.is_blank(@area_text) }

  if not @is_current(county) { fail out_of_date() }
  if not edits.has_room_for_district(county, @id) {
    fail Problem { field: :name, message: no_room_for_districts }
  }

  edits.with_district(county, @to_district(county))
}

pub fn DistrictEntry.deleted_from(self, county: County) -> County {
  claim never panics
  claim succeeds == @is_current(county)
  claim if succeeds { result == edits.without_district(county, @id) }
  claim if succeeds {
    every one in county.districts { result.districts.has(one) or @shown == one }
  }

  if not @is_current(county) { fail out_of_date() }
  edits.without_district(county, @id)
}

fn DistrictEntry.to_district(self, county: County) -> District {
  claim succeeds
    == (names.is_free(unicode.trim(@name), edits.other_district_names(county, @id))
      and (read_dollars(@request) is some(amount) and 0 <= amount <= max_request)
      and names.is_blank(@area_text)
      and county.areas.any(area => @area_ids.has(area.id))
      and (@protected_rate.is_blank() or read_rate(@protected_rate, :protected_rate) succeeds))
  claim if succeeds {
    (result.id, result.kind, result.priority) == (@id, @kind, @priority)
      and result.name == unicode.trim(@name)
      and read_dollars(@request) == result.request
      and result.protected_rate
        == (if @protected_rate.is_blank() {
          0
        } else {
          read_rate(@protected_rate, :protected_rate)
        })
      and every area in county.areas { result.covers(area) == @area_ids.has(area.id) }
  }

  name = read_name(@name, edits.other_district_names(county, @id))
  request = read_amount(@request, 0, max_request)
  if not names.is_blank(@area_text) {
    fail Problem { field: :areas, message: "Pick the area, or clear the text." }
  }

  // Another tab may have deleted an area since it was chosen.
  area_ids = Set.of(county.areas.map(area => area.id).filter(id => @area_ids.has(id)))
  if area_ids.is_empty() {
    fail Problem { field: :areas, message: "Choose at least one area." }
  }

  protected_rate: EnteredRate = if @protected_rate.is_blank() {
    0
  } else {
    read_rate(@protected_rate, :protected_rate)
  }

  District { id: @id, name, kind: @kind, request, priority: @priority, area_ids, protected_rate }
}
