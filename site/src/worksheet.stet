// The final rates as a spreadsheet, with a column for what each cut cost each district.
import csv
import ./accounts { Account }
import ./books
import ./cuts { Schedule }
import ./figures { mills }

// `cells` has one for each district, in the county's order.
data Column { heading: Text, cells: List<Text> }

pub fn to_csv(schedule: Schedule) -> Text {
  columns = columns_of(schedule)
  var writer = csv.Writer.for_people(',', [:words])
  writer.write_row(columns.map(it => it.heading))
  for at in 0..schedule.county.districts.size { writer.write_row(columns.map(it => it.cells[at])) }

  // Excel needs this mark to read the file as UTF-8.
  "\u{feff}{writer.take_text()}"
}

fn columns_of(schedule: Schedule) -> List<Column> {
  all = books.of(schedule).accounts
  var columns: List<Column> = [
    column("District", all, it => it.district.name),
    column("Priority", all, it => "{it.district.priority}"),
    column("Tax base", all, it => "{it.tax_base}"),
    column("Requested mills", all, it => mills(it.requested_rate)),
    column("Final mills", all, it => mills(it.final_rate)),
    column("Requested", all, it => "{it.district.request}"),
    column("Levied", all, it => "{it.levied}"),
    column("Lost to rounding", all, it => "{it.lost_to_rounding}"),
    column("Lost for want of territory", all, it => "{it.untaxed}"),
  ]

  losses = all.map(it => books.lost_by_cut(it, schedule.cut_count()))
  for cut in 1..=schedule.cut_count() {
    heading = "Lost to cut {cut} in {schedule.cut_area(cut).name}"
    columns.push(Column { heading, cells: losses.map(by_cut => "{by_cut[cut - 1]}") })
  }

  columns.push(column("Given back", all, it => "{it.given_back}"))
  columns.push(column("Protected mills", all, it => mills(it.district.protected_rate)))
  if schedule.county.rounds_rates {
    columns.push(column("Bill rounding", all, it => "{it.bill_rounding}"))
  }

  columns
}

fn column(heading: Str, all: [Account], cell: fn(Account) -> Text) -> Column {
  Column { heading, cells: all.map(cell) }
}
