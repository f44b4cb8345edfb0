// The field of a district's form in which its areas are found by name, and picked.
import text_search
import widgets/combobox { MultiSelect, Option }
import ./county { Area }
import ./entry { Problem }
import ./forms { Hint }
import ./names

pub view AreaPicker(areas: [Area], problem: Problem?, edit ids: Set<Int>, edit search: Text) {
  // The field keeps its own text, so it takes a new key to empty it.
  var field_key = 0
  live chosen = areas.filter(area => @ids.has(area.id))
  live matches = matching(areas, @search)

  // The list only hears Enter while it's open, and a save that's refused leaves it closed.
  fn pick_by_name(enter: KeyEvent) {
    area = area_named(areas, @search) else return
    if not enter.in_text_field or @ids.has(area.id) { return }
    enter.prevent_default()
    @ids.add(area.id)
    @search = ""
    @field_key += 1
    forms.focus(:areas)
  }

  <div class="entry" on.keydown.enter={pick_by_name(event)}>
    <div class="row">
      <label for={forms.field_id(:areas)}>"Areas it covers"</label>
      <button type="button" class="link end" on.click={@ids = Set.of(areas.map(area => area.id))}>
        "Cover every area"
      </button>
    </div>
    <MultiSelect
      key={@field_key}
      id={forms.field_id(:areas)}
      aria-describedby={forms.hint_id(:areas)}
      chosen={@chosen.map(option_of)}
      options={@matches.map(option_of)}
      on.search={@search = value}
      on.change={@ids = Set.of(value.filter_map(option => option.value.to_int()))}
    />
    <Hint field={:areas} hint="It charges one rate in all of them." problem={problem}/>
  </div>
}

// Enter picks the first of these, so an area whose whole name was typed goes ahead of the rest.
fn matching(areas: [Area], typed: Str) -> List<Area> {
  found = areas.filter(area => text_search.contains(area.name, typed))
  named = area_named(areas, typed) else return found
  [named] + found.filter(area => area.id != named.id)
}

fn area_named(areas: [Area], typed: Str) -> Area? {
  wanted = names.key_of(typed)
  areas.first_where(area => names.key_of(area.name) == wanted)
}

fn option_of(area: Area) -> Option { Option { value: "{area.id}", label: area.name } }
