// Tells the step that gives back unused room.
import ./accounts
import ./colors { Swatch }
import ./cuts { Schedule }
import ./figures { dollars, mills }
import ./rises
import ./standing { Standing }
import ./what_stopped

pub view GivingBack(schedule: Schedule) {
  <hgroup><p class="eyebrow">"After the last cut"</p><h2>"Giving back"</h2></hgroup>
  <p>
    "Later cuts left room under some caps. Rates rise into it, first toward protected rates and "
    "then toward requested rates, each time from priority 1 down."
  </p>
  <ul class="ledger rises">
    for at in rises.risen(schedule).sorted_by(at => first_turn(schedule, at)) {
      account = accounts.account(schedule, at)
      <li>
        <div>
          <Swatch county={schedule.county} district={account.district}/>{account.district.name}
          <small>"{mills(account.rate_after_cuts)} → {mills(account.unrounded_rate)}"</small>
          if is_in_first_pass(schedule, at) {
            <small>"It was below its protected rate, so it rose in the first pass."</small>
          }
          <small>{what_stopped.in_the_step(schedule, at)}</small>
        </div>
        if account.given_back > 0 { <b class="success">"+{dollars(account.given_back)}"</b> }
      </li>
    }
  </ul>
  <h3>"Where it lands"</h3>
  <p>"A district charges one rate everywhere, so these totals rise."</p>
  <ul class="ledger ripples">
    for lift in rises.lifts(schedule) key lift.area.id {
      <li>
        <div>{lift.area.name}</div><Standing excess={lift.excess}/><b>"+{mills(lift.rise)}"</b>
      </li>
    }
  </ul>
}

fn is_in_first_pass(schedule: Schedule, at: Size) -> Bool {
  schedule.rates_after_cuts()[at] < schedule.county.districts[at].protected_rate
}

fn first_turn(schedule: Schedule, at: Size) -> (Int, Int) {
  (if is_in_first_pass(schedule, at) { 1 } else { 2 }, schedule.county.districts[at].priority)
}
