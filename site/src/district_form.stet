// The form that adds or changes a district.
import ./area_picker { AreaPicker }
import ./county { County, Kind, lowest_priority }
import ./entry { DistrictEntry, Problem }
import ./forms { FormDialog, TextField }
import ./workspace

pub view DistrictForm(county: County, start: DistrictEntry, on.close) {
  var typed = start
  var problem: Problem? = none
  live exists = start.shown is not none

  fn point_out(found: Problem) {
    @problem = found
    forms.focus(found.field)
  }

  fn save() {
    changed = @typed.saved_in(county) catch found { return point_out(found) }
    workspace.save(changed)
    on.close()
  }

  fn delete() {
    changed = @typed.deleted_from(county) catch found { return point_out(found) }
    workspace.save(changed)
    on.close()
  }

  <FormDialog
    title={if @exists { "Edit district" } else { "New district" }}
    can_delete={@exists}
    on.save={save()}
    on.delete={delete()}
    on.close={on.close()}
  >
    <TextField field={:name} label="Name" problem={@problem} text={edit @typed.name}/>
    <TextField
      field={:amount}
      label="Requested revenue"
      hint="In dollars, such as 3,100,000 or 3.1m."
      problem={@problem}
      text={edit @typed.request}
    />
    <AreaPicker
      areas={county.areas}
      problem={@problem}
      ids={edit @typed.area_ids}
      search={edit @typed.area_text}
    />
    <div class="pair">
      <label>
        "Kind"
        <select value={edit @typed.kind}>
          for kind in Kind.all { <option value={kind.name}>{kind.label}</option> }
        </select>
      </label>
      <label>
        "Priority (1 is cut last)"
        <select value={edit @typed.priority}>
          for priority in 1..=lowest_priority { <option value="{priority}">"{priority}"</option> }
        </select>
      </label>
    </div>
    <TextField
      field={:cap}
      label="Protected rate"
      hint="In mills, or blank for none. It's only cut once nothing unprotected is left in an area."
      problem={@problem}
      text={edit @typed.protected_rate}
    />
  </FormDialog>
}
