// The county's areas, and the form that adds or changes one.
import fields
import icons { Icon }
import extra/data_table
import ./county { Area, County, max_areas }
import ./entry { AreaEntry }
import ./figures { dollars, mills }
import ./forms { FormDialog, TextField }
import ./workspace

data AreaRow { area: Area, cap: Int }
AreaRow is fields.Fields

pub view AreasPanel(county: County) {
  var editing: AreaEntry? = none
  live rows = county.areas.map(area => AreaRow { area, cap: county.cap_of(area) })
  live columns = [
    data_table.column("area.name", "Area", cell_class: "wrap"),
    data_table.column("area.value", "Assessed value"),
    data_table.column("cap", "Cap in mills"),
  ]
  live table = data_table.table(@rows, row => "{row.area.id}", @columns, is_paged: false)

  <section class="panel">
    <header>
      <hgroup>
        <h2>"Areas"</h2><p>"Neighborhoods in which every property pays the same districts."</p>
      </hgroup>
      <button
        disabled={county.areas.size == max_areas}
        on.click={@editing = AreaEntry { id: workspace.new_id() }}
      >
        <Icon name={icons.plus}/>"Add an area"
      </button>
    </header>
    if county.areas.size == max_areas { <p>{entry.no_room_for_areas}</p> }
    <data_table.Table table={@table} label="Areas" class="areas" empty="Begin by adding an area.">
      view cell(row, field) {
        match field {
          "area.name" => <button
            class="plain row-link"
            aria-label="Edit {row.area.name}"
            on.click={@editing = entry.of_area(row.area)}
          >
            {row.area.name}<Icon name={icons.pencil}/>
          </button>
          "area.value" => "{dollars(row.area.value)}"
          else => <span>
            if row.area.own_cap is not none { <span class="badge">"Its own"</span> " " } {mills(
              row.cap
            )}
          </span>
        }
      }
    </data_table.Table>
  </section>
  if @editing is some(start) {
    <AreaForm county={county} start={start} on.close={@editing = none}/>
  }
}

view AreaForm(county: County, start: AreaEntry, on.close) {
  var typed = start
  live form = forms.submission(on.done: on.close())
  live exists = start.shown is not none

  <FormDialog
    title={if @exists { "Edit area" } else { "New area" }}
    can_delete={@exists}
    on.save={@form.attempt(() => @typed.saved_in(county))}
    on.delete={@form.attempt(() => @typed.deleted_from(county))}
    on.close={on.close()}
  >
    <TextField field={:name} label="Name" problem={@form.problem} text={edit @typed.name}/>
    <TextField
      field={:amount}
      label="Total assessed value"
      hint="In dollars, such as 560,000,000 or 560m."
      problem={@form.problem}
      text={edit @typed.value}
    />
    <TextField
      field={:cap}
      label="Its own cap"
      hint="In mills. Leave it blank for the county's cap of {mills(county.cap)}."
      problem={@form.problem}
      text={edit @typed.cap}
    />
  </FormDialog>
}
