// Starts, opens and downloads whole counties.
import browser
import widgets/dialog
import widgets/toasts
import ./county { County }
import ./county_file
import ./examples
import ./navigation
import ./worksheet
import ./workspace

pub action start_with(county: County) {
  skip if running

  await switch_to(county)
}

pub action open(file: File) {
  skip if running

  text = (await Files.read_text(file)) else return refuse("it isn't text")
  county = county_file.read_county(text) catch flaw { return refuse(flaw.reason) }
  await switch_to(county)
}

fn refuse(reason: Str) {
  toasts.show("That file couldn't be opened as a county: {reason}.", kind: :error, duration: 12s)
}

// Undo doesn't outlast a reload, so this asks before it replaces someone's own work. If another tab
// changes that work while the question is open, it asks again.
fn switch_to(county: County) {
  var expendable: List<County> = [examples.alder_county(), examples.blank()]
  while not expendable.has(workspace.county) {
    expendable.push(workspace.county)
    detail = "This browser keeps one county at a time. To keep this one, save a copy first."
    question = "Replace {workspace.county.name}?"
    if not await dialog.confirm(question, detail: detail, accept: "Replace") { return }
  }

  workspace.save(county)
  navigation.show(if county.districts.is_empty() { :county } else { :cuts })
}

pub fn download_county() {
  text = county_file.write_county(workspace.county)
  Files.download(File([text], "{workspace.county.name}.json"))
}

pub fn download_worksheet() {
  Files.download(File([worksheet.to_csv(workspace.schedule)], "{workspace.county.name} rates.csv"))
}
