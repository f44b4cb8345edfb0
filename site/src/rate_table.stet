// The table of what each district levies, and the county's totals above it.
import fields
import extra/data_table
import ./accounts { Account }
import ./books { Books }
import ./colors { Swatch }
import ./cuts { Schedule }
import ./figures { dollars, mills, signed_dollars }
import ./navigation
import ./protected_cells { BelowMark, ProtectedRate }
import ./rate_figures { Figure, Style }

data RateRow { at: Size, account: Account }
RateRow is fields.Fields

const name_field = "account.district.name"

fn field_of(figure: Figure) -> Text { "account.{figure.field}" }

pub view Totals(figures: [Figure], final: Books) {
  <dl class="totals">
    for figure in figures {
      total = figure.total_in(final) else continue
      <div>
        <dt>{figure.heading}</dt>
        <dd
          class.danger={figure.style == :loss}
          class.success={figure.style == :gain and total > 0}
        >
          {if figure.style == :change { signed_dollars(total) } else { dollars(total) }}
        </dd>
      </div>
    }
  </dl>
}

pub view RateTable(schedule: Schedule, figures: [Figure], final: Books, explained: Size?) {
  live rows = List.filled_by(final.accounts.size, at => RateRow { at, account: final.accounts[at] })
  live columns = [data_table.column(name_field, "District", cell_class: "wrap")]
    + figures.map(figure => data_table.column(field_of(figure), figure.heading))
  live by_field = Map.of(figures, figure => (field_of(figure), figure))
  live table = data_table.table(@rows, row => "{row.at}", @columns, is_paged: false)

  <data_table.Table table={@table} label="Rates by district" class="rates">
    view cell(row, field) {
      if field == name_field {
        <Name schedule={schedule} at={row.at} is_explained={explained == row.at}/>
      } else if @by_field.get(field) is some(figure) {
        <Amount style={figure.style} amount={figure.amount_in(row.account)}/>
      }
    }
  </data_table.Table>
}

view Name(schedule: Schedule, at: Size, is_explained: Bool) {
  district = schedule.county.districts.get(at) else return

  <button
    class="plain row-link"
    aria-current={is_explained}
    on.click={navigation.explain(district.id)}
  >
    <Swatch county={schedule.county} district={district}/>{district.name}
  </button>
  <BelowMark schedule={schedule} at={at}/>
}

view Amount(style: Style, amount: Int) {
  match style {
    :rate => "{mills(amount)}"
    :final_rate => <b>{mills(amount)}</b>
    :protected_rate => <ProtectedRate rate={amount}/>
    :dollars => "{dollars(amount)}"
    :minor_loss => <span class.muted={amount == 0}>{dollars(amount)}</span>
    :loss => <span class={if amount > 0 { "danger" } else { "muted" }}>
      {dollars(amount)}
    </span>
    :gain => <span class={if amount > 0 { "success" } else { "muted" }}>
      {dollars(amount)}
    </span>
    :change => <span class.muted={amount == 0}>{signed_dollars(amount)}</span>
  }
}
