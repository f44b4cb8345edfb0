// Says why giving back took a district no higher.
import ./cuts { Schedule }
import ./rises

// No step shows rounded rates, so there the area is always at its cap.
pub fn in_the_step(schedule: Schedule, at: Size) -> Text { sentence(schedule, at, "is at its cap") }

// Beside rounded rates, it may no longer be.
pub fn beside_final_rates(schedule: Schedule, at: Size) -> Text {
  if not schedule.county.rounds_rates { return in_the_step(schedule, at) }
  sentence(schedule, at, "was at its cap before bill rounding")
}

fn sentence(schedule: Schedule, at: Size, standing: Str) -> Text {
  match rises.stopped_by(schedule, at) {
    some(area) => "It was stopped by {area.name}, which {standing}."
    none => "It stopped at its requested rate."
  }
}
