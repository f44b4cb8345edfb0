// The final rates, by district and by area.
import fields
import icons { Icon }
import extra/data_table
import ./accounts { Account }
import ./books { Books }
import ./chart { Standing }
import ./colors { Swatch }
import ./cuts { Schedule }
import ./explanation { Explanation }
import ./figures { dollars, mills, signed_dollars }
import ./filing
import ./navigation
import ./offer_note { OfferNote }
import ./offers
import ./protected_cells { BelowMark, ProtectedRate }

data RateRow {
  at: Int,
  name: Text,
  asked: Int,
  rate: Int,
  protected: Int,
  request: Int,
  rounding: Int,
  untaxed: Int,
  lost: Int,
  given_back: Int,
  bill_rounding: Int,
  levied: Int,
}

RateRow is fields.Fields

data TotalRow { id: Int, name: Text, asked: Int, total: Int, cap: Int, excess: Int }
TotalRow is fields.Fields

pub view ResultsScreen(schedule: Schedule) {
  live final = books.of(schedule)
  live offer = offers.of(schedule)
  live hardest_hit = @final.accounts.max_by(it => it.lost_to_cuts)?.district.id
  live explained = @final.accounts.find_where(it => navigation.explained_id == it.district.id)
    else @final.accounts.find_where(it => @hardest_hit == it.district.id)

  <div class="beside needs-room" class.needs-more-room={schedule.county.rounds_rates}>
    <section class="panel">
      <header>
        <h2>"What each district levies"</h2>
        <button on.click={filing.download_worksheet()}>
          <Icon name={icons.download}/>"Download as CSV"
        </button>
      </header>
      <Totals final={@final} is_rounded={schedule.county.rounds_rates}/>
      if @offer is some(offer) { <OfferNote county={schedule.county} offer={offer}/> }
      <RateTable schedule={schedule} final={@final} explained={@explained}/>
    </section>
    if @explained is some(at) { <Explanation schedule={schedule} at={at}/> }
    <section class="panel">
      <h2>"What each area pays"</h2>
      <TotalTable schedule={schedule}/>
    </section>
  </div>
}

view Totals(final: Books, is_rounded: Bool) {
  <dl class="totals">
    <div><dt>"Requested"</dt><dd>{dollars(final.requested)}</dd></div>
    <div><dt>"Lost to rounding"</dt><dd>{dollars(final.lost_to_rounding)}</dd></div>
    if final.untaxed > 0 {
      <div><dt>"No territory to tax"</dt><dd>{dollars(final.untaxed)}</dd></div>
    }
    <div><dt>"Lost to cuts"</dt><dd class="danger">{dollars(final.lost_to_cuts)}</dd></div>
    <div>
      <dt>"Given back"</dt><dd class.success={final.given_back > 0}>{dollars(final.given_back)}</dd>
    </div>
    if is_rounded {
      <div><dt>"Bill rounding"</dt><dd>{signed_dollars(final.bill_rounding)}</dd></div>
    }
    <div><dt>"Levied"</dt><dd>{dollars(final.levied)}</dd></div>
  </dl>
}

fn rate_row(at: Int, account: Account) -> RateRow {
  RateRow {
    at,
    name: account.district.name,
    asked: account.requested_rate,
    rate: account.final_rate,
    protected: account.district.protected_rate,
    request: account.district.request,
    rounding: account.lost_to_rounding,
    untaxed: account.untaxed,
    lost: account.lost_to_cuts,
    given_back: account.given_back,
    bill_rounding: account.bill_rounding,
    levied: account.levied,
  }
}

// Every gain and loss has a column, so that a row adds up as it's shown.
view RateTable(schedule: Schedule, final: Books, explained: Size?) {
  live rows = List.filled_by(final.accounts.size, at => rate_row(at, final.accounts[at]))
  live columns = [
    data_table.column("name", "District", cell_class: "wrap"),
    data_table.column("asked", "Requested mills"),
    data_table.column("rate", "Final mills"),
    data_table.column("protected", "Protected mills"),
    data_table.column("request", "Requested"),
    data_table.column("rounding", "Lost to rounding"),
    data_table.column("untaxed", "No territory to tax"),
    data_table.column("lost", "Lost to cuts"),
    data_table.column("given_back", "Given back"),
    data_table.column("bill_rounding", "Bill rounding"),
    data_table.column("levied", "Levied"),
  ].filter(column => match column.field {
    "untaxed" => final.untaxed > 0
    "bill_rounding" => schedule.county.rounds_rates
    else => true
  })

  live table = data_table.table(@rows, row => "{row.at}", @columns, is_paged: false)

  <data_table.Table table={@table} label="Rates by district" class="rates">
    view cell(row, field) {
      district = schedule.county.districts.get(row.at) else return
      match field {
        "name" => {
          <button
            class="plain row-link"
            aria-current={explained == row.at}
            on.click={navigation.explain(district.id)}
          >
            <Swatch county={schedule.county} district={district}/>{row.name}
          </button>
          <BelowMark schedule={schedule} at={row.at}/>
        }
        "asked" => "{mills(row.asked)}"
        "rate" => <b>{mills(row.rate)}</b>
        "protected" => <ProtectedRate rate={row.protected}/>
        "request" => "{dollars(row.request)}"
        "rounding" => <span class.muted={row.rounding == 0}>{dollars(row.rounding)}</span>
        "untaxed" => <span class.muted={row.untaxed == 0}>{dollars(row.untaxed)}</span>
        "lost" => <span class={if row.lost > 0 { "danger" } else { "muted" }}>
          {dollars(row.lost)}
        </span>
        "given_back" => <span class={if row.given_back > 0 { "success" } else { "muted" }}>
          {dollars(row.given_back)}
        </span>
        "bill_rounding" => <span class.muted={row.bill_rounding == 0}>
          {signed_dollars(row.bill_rounding)}
        </span>
        else => "{dollars(row.levied)}"
      }
    }
  </data_table.Table>
}

fn total_rows(schedule: Schedule) -> List<TotalRow> {
  county = schedule.county
  rates = schedule.final_rates
  county.areas.map(area => TotalRow {
    id: area.id,
    name: area.name,
    asked: county.total_rate(area, schedule.requested_rates()),
    total: county.total_rate(area, rates),
    cap: county.cap_of(area),
    excess: county.excess(area, rates),
  })
}

fn last_stage(schedule: Schedule) -> Text {
  if schedule.county.rounds_rates { return "rounding" }
  if schedule.has_giving_back_step() { "giving back" } else { "cuts" }
}

view TotalTable(schedule: Schedule) {
  live columns = [
    data_table.column("name", "Area", cell_class: "wrap"),
    data_table.column("asked", "Mills before cuts"),
    data_table.column("total", "Mills after {last_stage(schedule)}"),
    data_table.column("cap", "Cap"),
    data_table.column("excess", "Standing"),
  ]
  live table = data_table.table(total_rows(schedule), row => "{row.id}", @columns, is_paged: false)

  <data_table.Table table={@table} label="Totals by area" class="area-totals">
    view cell(row, field) {
      match field {
        "name" => "{row.name}"
        "asked" => "{mills(row.asked)}"
        "total" => <b>{mills(row.total)}</b>
        "cap" => "{mills(row.cap)}"
        else => <Standing excess={row.excess}/>
      }
    }
  </data_table.Table>
}
