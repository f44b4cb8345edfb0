// Starts, opens and downloads whole counties.
import browser
import json
import widgets/dialog
import widgets/toasts
import ./county { County }
import ./examples
import ./navigation
import ./worksheet
import ./workspace

pub action start_with(county: County) {
  skip if running

  await switch_to(county)
}

pub action open(file: File) {
  skip if running

  text = (await Files.read_text(file)) else return refuse("it isn't text")
  county = json.decode<County>(text) catch error { return refuse("{error}") }
  if flaw_in(county) is some(flaw) { return refuse(flaw) }
  await switch_to(county)
}

// The forms can't make these mistakes, but a file may have been edited by hand.
fn flaw_in(county: County) -> Text? {
  area_ids = Set.of(county.areas.map(area => area.id))
  district_ids = Set.of(county.districts.map(district => district.id))
  if area_ids.size < county.areas.size { return "two areas have the same id" }
  if district_ids.size < county.districts.size { return "two districts have the same id" }
  for district in county.districts {
    for id in district.area_ids {
      if not area_ids.has(id) { return "{district.name} covers an area that isn't listed" }
    }
  }

  none
}

fn refuse(reason: Str) {
  toasts.show("That file couldn't be opened as a county: {reason}.", kind: :error, duration: 12s)
}

// Undo doesn't outlast a reload, so this asks before it replaces someone's own work.
fn switch_to(county: County) {
  is_own_work = workspace.county != examples.alder_county() and workspace.county != examples.blank()
  if is_own_work {
    detail = "This browser keeps one county at a time. To keep this one, save a copy first."
    question = "Replace {workspace.county.name}?"
    if not await dialog.confirm(question, detail: detail, accept: "Replace") { return }
  }

  workspace.save(county)
  navigation.show(if county.districts.is_empty() { :county } else { :cuts })
}

pub fn download_county() {
  Files.download(File([json.encode(workspace.county)], "{workspace.county.name}.json"))
}

pub fn download_worksheet() {
  Files.download(File([worksheet.to_csv(workspace.schedule)], "{workspace.county.name} rates.csv"))
}
