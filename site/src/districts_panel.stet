// The county's districts, each with the rate that it asks for and the one that it ends with.
import fields
import icons { Icon }
import extra/data_table
import ./colors { Swatch }
import ./county { County, District, max_districts }
import ./cuts { Schedule }
import ./district_form { DistrictForm }
import ./entry { DistrictEntry }
import ./figures { dollars, mills }
import ./protected_cells { BelowMark, ProtectedRate }
import ./workspace

data DistrictRow { id: Int, name: Text, request: Int, asked: Int, rate: Int, protected: Int }
pub DistrictRow is fields.Fields

pub view DistrictsPanel(schedule: Schedule) {
  var editing: DistrictEntry? = none
  live county = schedule.county
  live can_add = not @county.areas.is_empty() and @county.districts.size < max_districts

  <section class="panel">
    <header>
      <hgroup>
        <h2>"Districts"</h2><p>"Each asks for a sum, and taxes the areas that it covers."</p>
      </hgroup>
      <button
        disabled={not @can_add}
        on.click={@editing = DistrictEntry { id: workspace.new_id() }}
      >
        <Icon name={icons.plus}/>"Add a district"
      </button>
    </header>
    if @county.districts.size == max_districts { <p>{entry.no_room_for_districts}</p> }
    if @county.districts.is_empty() {
      <div class="note">
        "There are no districts yet. Add the areas first, so that there's something to cover."
      </div>
    } else {
      <DistrictTable schedule={schedule} on.pick={@editing = entry.of_district(value)}/>
    }
  </section>
  if @editing is some(start) {
    <DistrictForm county={@county} start={start} on.close={@editing = none}/>
  }
}

fn rows_of(schedule: Schedule) -> List<DistrictRow> {
  List.filled_by(schedule.county.districts.size, at => {
    district = schedule.county.districts[at]
    (asked, rate) = (schedule.requested_rates()[at], schedule.final_rates[at])
    DistrictRow {
      id: district.id,
      name: district.name,
      request: district.request,
      asked,
      rate,
      protected: district.protected_rate,
    }
  })
}

fn territory_of(county: County, district: District) -> Text {
  covered = county.areas.filter(area => district.covers(area))
  if covered.is_empty() { return "Covers no area" }
  if covered.size == county.areas.size { return "The whole county" }
  covered.map(area => area.name).join(", ")
}

view DistrictTable(schedule: Schedule, on.pick: District) {
  live columns = [
    data_table.column("name", "District", cell_class: "wrap"),
    data_table.column("request", "Request"),
    data_table.column("asked", "Requested mills"),
    data_table.column("rate", "Final mills"),
    data_table.column("protected", "Protected mills"),
  ]
  live table = data_table.table(rows_of(schedule), row => "{row.id}", @columns, is_paged: false)

  <data_table.Table table={@table} label="Districts" class="districts">
    view cell(row, field) {
      at = schedule.county.districts.find_where(it => it.id == row.id) else return
      district = schedule.county.districts[at]
      match field {
        "name" => {
          <button class="plain row-link" aria-label="Edit {row.name}" on.click={on.pick(district)}>
            <Swatch county={schedule.county} district={district}/>
            {row.name}
            <Icon name={icons.pencil}/>
          </button>
          <small class="covers">{territory_of(schedule.county, district)}</small>
          <BelowMark schedule={schedule} at={at}/>
        }
        "request" => "{dollars(row.request)}"
        "asked" => "{mills(row.asked)}"
        "protected" => <ProtectedRate rate={row.protected}/>
        else => <b class.danger={row.rate < row.asked}>{mills(row.rate)}</b>
      }
    }
  </data_table.Table>
}
