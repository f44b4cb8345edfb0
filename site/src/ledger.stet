// A district's account as a list, with an entry for each gain or loss between its request and its
// levy.
import ./accounts { Account, Loss }
import ./bill_rounding { hundredth }
import ./cuts { Schedule }
import ./figures { dollars, mills, signed_dollars }
import ./navigation
import ./protection { Protection }
import ./what_stopped

pub view Ledger(schedule: Schedule, at: Size, account: Account) {
  <ul class="ledger">
    <li><div>"Requested"</div><b>{dollars(account.district.request)}</b></li>
    if account.untaxed > 0 { <NoTerritory account={account}/> }
    if account.lost_to_rounding > 0 { <LostToRounding account={account}/> }
    for cut in 1..=schedule.cut_count() {
      fared = protection.in_cut(schedule, at, cut)
      if account.losses.first_where(it => it.cut == cut) is some(loss) {
        <LostToCut schedule={schedule} at={at} loss={loss} fared={fared}/>
      } else if fared == :held {
        <SparedByCut schedule={schedule} cut={cut}/>
      }
    }
    if account.unrounded_rate > account.rate_after_cuts {
      <GivenBack schedule={schedule} at={at} account={account}/>
    }
    if account.final_rate != account.unrounded_rate {
      <BillRounding schedule={schedule} at={at} account={account}/>
    }
    <Levied account={account}/>
  </ul>
}

view NoTerritory(account: Account) {
  <li>
    <div>"No territory"<small>"It covers no area, so it has nothing to tax."</small></div>
    <b class="danger">"−{dollars(account.untaxed)}"</b>
  </li>
}

view LostToRounding(account: Account) {
  <li>
    <div>
      "Rounding"
      <small>"Its rate was rounded down to {mills(account.requested_rate)} mills."</small>
    </div>
    <b>"−{dollars(account.lost_to_rounding)}"</b>
  </li>
}

view LostToCut(schedule: Schedule, at: Size, loss: Loss, fared: Protection) {
  <li>
    <div>
      <CutLink schedule={schedule} cut={loss.cut}/>
      <small>{reason_for(schedule, at, loss)}</small>
      <small>{reach_of(loss)}</small>
      if fared == :held {
        <small class="protection success">"Its protection held at {mills(loss.after)}."</small>
      } else if fared == :gave_way {
        <small class="protection danger">
          "Nothing unprotected was left in {loss.area.name}, so its protected rate of "
          "{mills(schedule.county.districts[at].protected_rate)} gave way."
        </small>
      }
    </div>
    <b class="danger">"−{dollars(loss.dollars)}"</b>
  </li>
}

view SparedByCut(schedule: Schedule, cut: Size) {
  <li>
    <div>
      <CutLink schedule={schedule} cut={cut}/>
      <small class="protection success">"Its protection held, so it gave nothing."</small>
    </div>
  </li>
}

view CutLink(schedule: Schedule, cut: Size) {
  <button class="link" on.click={navigation.show_step(cut)}>
    "Cut {cut}, in {schedule.cut_area(cut).name}"
  </button>
}

fn reason_for(schedule: Schedule, at: Size, loss: Loss) -> Text {
  cause = accounts.cause_of(schedule, at, loss.cut)
  why = match cause.reason {
    :is_lowest => "priority {schedule.county.districts[at].priority} is the lowest there"
    :lower_are_exhausted => "its lower priorities were exhausted"
    :lower_are_protected => "its lower priorities had nothing left above their protected rates"
  }

  "{loss.area.name} was {mills(cause.excess)} over its cap, and {why}."
}

fn reach_of(loss: Loss) -> Text {
  fall = "The rate fell from {mills(loss.before)} to {mills(loss.after)}"
  if loss.elsewhere == 0 {
    "{fall}."
  } else {
    "{fall}, and {dollars(loss.elsewhere)} of the loss was in other areas."
  }
}

view GivenBack(schedule: Schedule, at: Size, account: Account) {
  <li>
    <div>
      <button class="link" on.click={navigation.show_step(schedule.last_step())}>
        "Given back"
      </button>
      <small>
        "The rate rose from {mills(account.rate_after_cuts)} to {mills(account.unrounded_rate)}."
      </small>
      <small>{what_stopped.beside_final_rates(schedule, at)}</small>
    </div>
    <b class="success">"+{dollars(account.given_back)}"</b>
  </li>
}

view BillRounding(schedule: Schedule, at: Size, account: Account) {
  <li class="bill-rounding">
    <div>
      "Bill rounding"
      <small>
        "The rate went from {mills(account.unrounded_rate)} to {mills(account.final_rate)}."
      </small>
      if account.unrounded_rate - account.final_rate >= hundredth / 2 {
        <small>{why_not_up(schedule, at)}</small>
      }
    </div>
    <b>{signed_dollars(account.bill_rounding)}</b>
  </li>
}

fn why_not_up(schedule: Schedule, at: Size) -> Text {
  up = mills(schedule.final_rates[at] + hundredth)
  obstacle = bill_rounding.obstacle(
    schedule.county,
    schedule.requested_rates(),
    schedule.final_rates,
    at,
  ) else panic("a half only goes down for an obstacle")
  match obstacle {
    :request => "It couldn't go up to {up}, which is above its requested rate."
    :cap(area) => "It couldn't go up to {up}, which would put {area.name} over its cap."
  }
}

view Levied(account: Account) {
  <li class="sum">
    <div>
      "Levied"<small>"{mills(account.final_rate)} mills on {dollars(account.tax_base)}"</small>
    </div>
    <b>{dollars(account.levied)}</b>
  </li>
}
