// The county that's being worked on, which is kept in this browser.
import storage
import ./county { County }
import ./cuts
import ./examples

live saved = storage.slot("county", examples.alder_county())

pub live county = @saved.value
pub live schedule = cuts.schedule(@county)

pub fn save(county: County) { @saved.set(county) }

// An id is random so that a new area or district is never taken for one that another tab has added.
pub fn new_id() -> Int { Random.below(1 << 50) }
