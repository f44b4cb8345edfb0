// What both tables of districts show of a protected rate.
import ./cuts { Schedule }
import ./figures { mills }
import ./protection

pub view ProtectedRate(rate: Int) {
  if rate == 0 { <span class="muted">"None"</span> } else { "{mills(rate)}" }
}

pub view BelowMark(schedule: Schedule, at: Size) {
  if protection.mark(schedule, at) is some(mark) {
    cause = match mark {
      :cut_below => "Cut"
      :rounded_below => "Rounded"
    }

    <small class="below danger">"{cause} below its protected rate"</small>
  }
}
