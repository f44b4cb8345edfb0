// The county that's being worked on, which is kept in this browser.
import storage
import ./cuts
import ./examples

live saved = storage.slot("county", examples.alder_county())

pub live county = @saved.value
pub live schedule = cuts.schedule(@county)
