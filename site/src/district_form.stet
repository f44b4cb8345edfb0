// The form that adds or changes a district.
import text_search
import widgets/combobox { MultiSelect, Option }
import ./county { Area, County, Kind, lowest_priority }
import ./entry { DistrictEntry, Problem }
import ./forms { FormDialog, Hint, TextField }
import ./names
import ./workspace

pub view DistrictForm(county: County, start: DistrictEntry, on.close) {
  var typed = start
  var problem: Problem? = none
  live exists = start.shown is not none

  fn point_out(found: Problem) {
    @problem = found
    forms.focus(found.field)
  }

  fn save() {
    changed = @typed.saved_in(county) catch found { return point_out(found) }
    workspace.save(changed)
    on.close()
  }

  fn delete() {
    changed = @typed.deleted_from(county) catch found { return point_out(found) }
    workspace.save(changed)
    on.close()
  }

  <FormDialog
    title={if @exists { "Edit district" } else { "New district" }}
    can_delete={@exists}
    on.save={save()}
    on.delete={delete()}
    on.close={on.close()}
  >
    <TextField field={:name} label="Name" problem={@problem} text={edit @typed.name}/>
    <TextField
      field={:amount}
      label="Requested revenue"
      hint="In dollars, such as 3,100,000 or 3.1m."
      problem={@problem}
      text={edit @typed.request}
    />
    <AreaPicker
      areas={county.areas}
      problem={@problem}
      ids={edit @typed.area_ids}
      search={edit @typed.area_text}
    />
    <div class="pair">
      <label>
        "Kind"
        <select value={edit @typed.kind}>
          for kind in Kind.all { <option value={kind.name}>{kind.label}</option> }
        </select>
      </label>
      <label>
        "Priority (1 is cut last)"
        <select value={edit @typed.priority}>
          for priority in 1..=lowest_priority { <option value="{priority}">"{priority}"</option> }
        </select>
      </label>
    </div>
    <TextField
      field={:cap}
      label="Protected rate"
      hint="In mills, or blank for none. It's only cut once nothing unprotected is left in an area."
      problem={@problem}
      text={edit @typed.protected_rate}
    />
  </FormDialog>
}

fn option_of(area: Area) -> Option { Option { value: "{area.id}", label: area.name } }

fn area_named(areas: [Area], typed: Str) -> Area? {
  wanted = names.key_of(typed)
  areas.first_where(area => names.key_of(area.name) == wanted)
}

// Enter picks the first of these, so an area whose whole name was typed goes ahead of the rest.
fn matching(areas: [Area], typed: Str) -> List<Area> {
  found = areas.filter(area => text_search.contains(area.name, typed))
  named = area_named(areas, typed) else return found
  [named] + found.filter(area => area.id != named.id)
}

view AreaPicker(areas: [Area], problem: Problem?, edit ids: Set<Int>, edit search: Text) {
  // The field keeps its own text, so it takes a new key to empty it.
  var field_key = 0
  live chosen = areas.filter(area => @ids.has(area.id))
  live matches = matching(areas, @search)

  // The list only hears Enter while it's open, and a save that's refused leaves it closed.
  fn pick_by_name(enter: KeyEvent) {
    area = area_named(areas, @search) else return
    if not enter.in_text_field or @ids.has(area.id) { return }
    enter.prevent_default()
    @ids.add(area.id)
    @search = ""
    @field_key += 1
    forms.focus(:areas)
  }

  <div class="entry" on.keydown.enter={pick_by_name(event)}>
    <div class="row">
      <label for="field-areas">"Areas it covers"</label>
      <button type="button" class="link end" on.click={@ids = Set.of(areas.map(area => area.id))}>
        "Cover every area"
      </button>
    </div>
    <MultiSelect
      key={@field_key}
      id="field-areas"
      aria-describedby="hint-areas"
      chosen={@chosen.map(option_of)}
      options={@matches.map(option_of)}
      on.search={@search = value}
      on.change={@ids = Set.of(value.filter_map(option => option.value.to_int()))}
    />
    <Hint field={:areas} hint="It charges one rate in all of them." problem={problem}/>
  </div>
}
