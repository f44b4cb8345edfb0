// The final rates as a spreadsheet, with a column for what each cut cost each district.
import csv
import ./accounts { Account }
import ./books
import ./cuts { Schedule }
import ./figures { mills }

const headings: List<Text> = [
  "District", "Priority", "Tax base", "Requested mills", "Final mills",
  "Requested", "Levied", "Lost to rounding", "Lost for want of territory",
]

pub fn to_csv(schedule: Schedule) -> Text {
  var writer = csv.Writer.for_people(',', [:words])
  for heading in headings { writer.write_cell(heading) }
  for cut in 1..=schedule.cut_count() {
    writer.write_cell("Lost to cut {cut} in {schedule.cut_area(cut).name}")
  }

  for heading in ["Given back", "Protected mills"] { writer.write_cell(heading) }
  if schedule.county.rounds_rates { writer.write_cell("Bill rounding") }
  writer.end_row()
  for account in books.of(schedule).accounts {
    var cells = cells_of(account, books.lost_by_cut(account, schedule.cut_count()))
    if schedule.county.rounds_rates { cells.push("{account.bill_rounding}") }
    writer.write_row(cells)
  }

  // Excel needs this mark to read the file as UTF-8.
  "\u{feff}{writer.take_text()}"
}

fn cells_of(account: Account, lost_by_cut: [Int]) -> List<Text> {
  district = account.district
  var cells: List<Text> = [district.name, "{district.priority}", "{account.tax_base}"]
  for rate in [account.requested_rate, account.final_rate] { cells.push(mills(rate)) }
  for sum in [district.request, account.levied, account.lost_to_rounding, account.untaxed] {
    cells.push("{sum}")
  }

  for sum in lost_by_cut { cells.push("{sum}") }
  cells.push("{account.given_back}")
  cells.push(mills(district.protected_rate))
  cells
}
