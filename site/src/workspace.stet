// The county that's being worked on, which is kept in this browser.
import storage
import extra/undo { History }
import ./county { County }
import ./county_file
import ./cuts
import ./examples

var history = History<County>.new(max_steps: 200)

// Once another tab has saved, Undo here would erase its work. Text that `read_save` refuses is set
// aside by the slot before it's saved over.
live saved = storage.slot(
  "county",
  county_file.of(examples.alder_county()),
  from_text: county_file.read_save,
  on.outside_change: @history.clear(),
)

pub live county = @saved.value.to_county() catch _ { panic("only a sound county is read or saved") }
pub live schedule = cuts.schedule(@county)
pub live is_unreadable = @saved.is_unreadable
pub live can_undo = @history.can_undo()
pub live can_redo = @history.can_redo()

pub fn save(changed: County) {
  if changed == @county { return }
  @history.record(@county)
  @saved.set(county_file.of(changed))
}

pub fn undo() {
  var version = copy @county
  if @history.undo(edit version) { @saved.set(county_file.of(version)) }
}

pub fn redo() {
  var version = copy @county
  if @history.redo(edit version) { @saved.set(county_file.of(version)) }
}

// An id is random so that a new area or district is never taken for one that another tab has added.
pub fn new_id() -> Int { Random.below(1 << 50) }
