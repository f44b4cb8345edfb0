// The form that adds or changes a district.
import ./area_picker { AreaPicker }
import ./county { County, Kind, lowest_priority }
import ./entry { DistrictEntry }
import ./forms { FormDialog, TextField }
import ./workspace

pub view DistrictForm(county: County, start: DistrictEntry, on.close) {
  var typed = start
  live form = forms.submission(on.done: on.close())
  live exists = start.shown is not none

  <FormDialog
    title={if @exists { "Edit district" } else { "New district" }}
    can_delete={@exists}
    on.save={@form.attempt(() => @typed.saved_in(county))}
    on.delete={@form.attempt(() => @typed.deleted_from(county))}
    on.close={on.close()}
  >
    <TextField field={:name} label="Name" problem={@form.problem} text={edit @typed.name}/>
    <TextField
      field={:amount}
      label="Requested revenue"
      hint="In dollars, such as 3,100,000 or 3.1m."
      problem={@form.problem}
      text={edit @typed.request}
    />
    <AreaPicker
      areas={county.areas}
      problem={@form.problem}
      ids={edit @typed.area_ids}
      search={edit @typed.area_text}
    />
    <div class="pair">
      <label>
        "Kind"
        <select value={edit @typed.kind}>
          for kind in Kind.all { <option value={kind.name}>{kind.label}</option> }
        </select>
      </label>
      <label>
        "Priority (1 is cut last)"
        <select value={edit @typed.priority}>
          for priority in 1..=lowest_priority { <option value="{priority}">"{priority}"</option> }
        </select>
      </label>
    </div>
    <TextField
      field={:protected_rate}
      label="Protected rate"
      hint="In mills, or blank for none. It's only cut once nothing unprotected is left in an area."
      problem={@form.problem}
      text={edit @typed.protected_rate}
    />
  </FormDialog>
}
