// The final rates as a spreadsheet, with a column for what each cut cost each district.
import csv
import ./accounts { Account }
import ./books
import ./cuts { Schedule }
import ./figures { mills }

const headings: List<Text> = [
  "District", "Priority", "Tax base", "Requested mills", "Final mills",
  "Requested", "Levied", "Lost to rounding", "Lost for want of territory",
]

pub fn to_csv(schedule: Schedule) -> Text {
  var writer = csv.Writer.for_people(',', [:words])
  for heading in headings { writer.write_cell(heading) }
  for n, at in schedule.cut_areas {
    writer.write_cell("Lost to cut {n + 1} in {schedule.county.areas[at].name}")
  }

  writer.end_row()
  for account in books.of(schedule).accounts {
    writer.write_row(cells_of(account, schedule.cut_count()))
  }

  // Excel needs this mark to read the file as UTF-8.
  "\u{feff}{writer.take_text()}"
}

fn cells_of(account: Account, cut_count: Size) -> List<Text> {
  proved require every loss in account.losses { 1 <= loss.cut <= cut_count }

  district = account.district
  var cells: List<Text> = [district.name, "{district.priority}", "{account.tax_base}"]
  for rate in [account.requested_rate, account.rate] { cells.push(mills(rate)) }
  for sum in [district.request, account.levied, account.rounding, account.untaxed] {
    cells.push("{sum}")
  }

  for sum in books.lost_by_cut(account, cut_count) { cells.push("{sum}") }
  cells
}
