// The final rates, by district and by area.
import fields
import icons { Icon }
import extra/data_table
import ./books
import ./cuts { Schedule }
import ./explanation { Explanation }
import ./figures { mills }
import ./filing
import ./navigation
import ./offer_note { OfferNote }
import ./offers
import ./rate_figures
import ./rate_table { RateTable, Totals }
import ./standing { Standing }

data AreaRow { id: Int, name: Text, requested: Int, final: Int, cap: Int, excess: Int }
AreaRow is fields.Fields

pub view ResultsScreen(schedule: Schedule) {
  live final = books.of(schedule)
  live figures = rate_figures.shown(schedule.county, @final)
  live offer = offers.of(schedule)
  live hardest_hit = @final.accounts.max_by(it => it.lost_to_cuts)?.district.id
  live explained = @final.accounts.find_where(it => navigation.explained_id == it.district.id)
    else @final.accounts.find_where(it => @hardest_hit == it.district.id)

  <div class="beside results" class.has-bill-rounding={schedule.county.rounds_rates}>
    <section class="panel">
      <header>
        <h2>"What each district levies"</h2>
        <button on.click={filing.download_worksheet()}>
          <Icon name={icons.download}/>"Download as CSV"
        </button>
      </header>
      <Totals figures={@figures} final={@final}/>
      if @offer is some(offer) { <OfferNote county={schedule.county} offer={offer}/> }
      <RateTable schedule={schedule} figures={@figures} final={@final} explained={@explained}/>
    </section>
    if @explained is some(at) { <Explanation schedule={schedule} at={at}/> }
    <section class="panel">
      <h2>"What each area pays"</h2>
      <AreaTable schedule={schedule}/>
    </section>
  </div>
}

fn area_rows(schedule: Schedule) -> List<AreaRow> {
  county = schedule.county
  rates = schedule.final_rates
  county.areas.map(area => AreaRow {
    id: area.id,
    name: area.name,
    requested: county.total_rate(area, schedule.requested_rates()),
    final: county.total_rate(area, rates),
    cap: county.cap_of(area),
    excess: county.excess(area, rates),
  })
}

fn last_stage(schedule: Schedule) -> Text {
  if schedule.county.rounds_rates { return "rounding" }
  if schedule.has_giving_back_step() { "giving back" } else { "cuts" }
}

view AreaTable(schedule: Schedule) {
  live columns = [
    data_table.column("name", "Area", cell_class: "wrap"),
    data_table.column("requested", "Mills before cuts"),
    data_table.column("final", "Mills after {last_stage(schedule)}"),
    data_table.column("cap", "Cap"),
    data_table.column("excess", "Standing"),
  ]
  live table = data_table.table(area_rows(schedule), row => "{row.id}", @columns, is_paged: false)

  <data_table.Table table={@table} label="Totals by area" class="area-totals">
    view cell(row, field) {
      match field {
        "name" => "{row.name}"
        "requested" => "{mills(row.requested)}"
        "final" => <b>{mills(row.final)}</b>
        "cap" => "{mills(row.cap)}"
        "excess" => <Standing excess={row.excess}/>
        else => {}
      }
    }
  </data_table.Table>
}
