// The county that's being worked on, which is kept in this browser.
import storage
import extra/undo { History }
import ./county { County }
import ./county_file
import ./cuts
import ./examples

var history = History<County>.new(max_steps: 200)

// Where the page used to keep the county. It's never written, and counts until `saved` has been.
live earlier =
  storage.slot("county", county_file.of(examples.alder_county()), from_text: county_file.read_save)

// `:unsent` outlasts a killed browser. The slot sets aside text that `read_save` refuses, before it
// saves over it. Once another tab has saved, Undo here would erase its work.
live saved = storage.slot(
  "county",
  county_file.of(examples.alder_county()),
  from_text: county_file.read_save,
  area: :unsent,
  on.outside_change: @history.clear(),
)

live has_saved = @saved.found is not none or @saved.is_unreadable
live file = if @has_saved { @saved.value } else { @earlier.value }

pub live county = @file.to_county() catch _ { panic("only a sound county is read or saved") }
pub live schedule = cuts.schedule(@county)
pub live is_unreadable = if @has_saved { @saved.is_unreadable } else { @earlier.is_unreadable }
pub live can_undo = @history.can_undo()
pub live can_redo = @history.can_redo()

pub fn save(changed: County) {
  if changed == @county { return }
  @history.record(@county)
  @saved.set(county_file.of(changed))
}

pub fn undo() {
  var version = copy @county
  if @history.undo(edit version) { @saved.set(county_file.of(version)) }
}

pub fn redo() {
  var version = copy @county
  if @history.redo(edit version) { @saved.set(county_file.of(version)) }
}

// An id is random so that a new area or district is never taken for one that another tab has added.
pub fn new_id() -> Int { Random.below(1 << 50) }
