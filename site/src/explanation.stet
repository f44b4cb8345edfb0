// Explains one district's lost revenue, from its request down to what it levies.
import ./accounts { Account, Loss }
import ./bill_rounding { hundredth }
import ./colors { color_class }
import ./cuts { Schedule }
import ./figures { dollars, mills, percent_of, signed_dollars }
import ./giving_story { what_stopped }
import ./navigation
import ./protection

pub view Explanation(schedule: Schedule, at: Size) {
  live account = accounts.account(schedule, at)
  live district = @account.district
  live room = accounts.room_to_restore(schedule, at)
  live regained = max(@account.given_back + @account.bill_rounding, 0)

  <aside
    id="explanation"
    class="panel {color_class(schedule.county, @district)}"
    aria-label="Explanation"
    tabindex="-1"
  >
    <hgroup><p class="eyebrow">"Where the request went"</p><h2>{@district.name}</h2></hgroup>
    <div class="bar" aria-hidden="true">
      kept = percent_of(@account.levied - @regained, @district.request)
      <div class="kept" style.width="{kept}%"></div>
      for loss in @account.losses {
        <div class="lost" style.width="{percent_of(loss.dollars, @district.request)}%"></div>
      }
      // What it regained after the cuts covers that much of the losses.
      if @regained > 0 {
        <div
          class="regained"
          style.left="{kept}%"
          style.width="{percent_of(@regained, @district.request)}%"
        ></div>
      }
    </div>
    <Ledger schedule={schedule} at={at} account={@account}/>
    if @account.losses.is_empty() {
      <div class="note is-good">"No cut took anything from this district."</div>
    } else if schedule.county.gives_back and @account.unrounded_rate == @account.rate_after_cuts {
      <div class="note">
        <strong>"Nothing could be given back. "</strong>
        {what_stopped(schedule, at, is_rounded: schedule.county.rounds_rates)}
      </div>
    } else if @room > 0 {
      <div class="note">
        <strong>"Later cuts left room for {mills(@room)} mills of this rate. "</strong>
        if schedule.county.rounds_rates {
          "Before bill rounding, that much would fit "
        } else {
          "That much would now fit "
        }
        "in all of its areas, if no other district took any back. "
        "Room only goes back if “Give back unused room” is on."
      </div>
    }
  </aside>
}

view Ledger(schedule: Schedule, at: Size, account: Account) {
  <ul class="ledger">
    <li><div>"Requested"</div><b>{dollars(account.district.request)}</b></li>
    if account.untaxed > 0 {
      <li>
        <div>"No territory"<small>"It covers no area, so it has nothing to tax."</small></div>
        <b class="danger">"−{dollars(account.untaxed)}"</b>
      </li>
    }
    if account.lost_to_rounding > 0 {
      <li>
        <div>
          "Rounding"
          <small>"Its rate was rounded down to {mills(account.requested_rate)} mills."</small>
        </div>
        <b>"−{dollars(account.lost_to_rounding)}"</b>
      </li>
    }
    for cut in 1..=schedule.cut_count() {
      fared = protection.in_cut(schedule, at, cut)
      if account.losses.first_where(it => it.cut == cut) is some(loss) {
        <li>
          <div>
            <CutLink schedule={schedule} cut={cut}/>
            <small>{reason_for(schedule, at, loss)}</small>
            <small>{reach_of(loss)}</small>
            if fared == :held {
              <small class="protection success">
                "Its protection held at {mills(loss.after)}."
              </small>
            } else if fared == :gave_way {
              <small class="protection danger">
                "Nothing unprotected was left in {loss.area.name}, so its protected rate of "
                "{mills(account.district.protected_rate)} gave way."
              </small>
            }
          </div>
          <b class="danger">"−{dollars(loss.dollars)}"</b>
        </li>
      } else if fared == :held {
        <li>
          <div>
            <CutLink schedule={schedule} cut={cut}/>
            <small class="protection success">"Its protection held, so it gave nothing."</small>
          </div>
        </li>
      }
    }
    if account.unrounded_rate > account.rate_after_cuts {
      <li>
        <div>
          <button class="link" on.click={navigation.show_step(schedule.last_step())}>
            "Given back"
          </button>
          <small>
            "The rate rose from {mills(account.rate_after_cuts)} to {mills(account.unrounded_rate)}."
          </small>
          <small>{what_stopped(schedule, at, is_rounded: schedule.county.rounds_rates)}</small>
        </div>
        <b class="success">"+{dollars(account.given_back)}"</b>
      </li>
    }
    if account.final_rate != account.unrounded_rate {
      <li class="bill-rounding">
        <div>
          "Bill rounding"
          <small>
            "The rate went from {mills(account.unrounded_rate)} to {mills(account.final_rate)}."
          </small>
          if account.unrounded_rate - account.final_rate >= hundredth / 2 {
            <small>{why_not_up(schedule, at)}</small>
          }
        </div>
        <b>{signed_dollars(account.bill_rounding)}</b>
      </li>
    }
    <li class="sum">
      <div>
        "Levied"<small>"{mills(account.final_rate)} mills on {dollars(account.tax_base)}"</small>
      </div>
      <b>{dollars(account.levied)}</b>
    </li>
  </ul>
}

view CutLink(schedule: Schedule, cut: Size) {
  <button class="link" on.click={navigation.show_step(cut)}>
    "Cut {cut}, in {schedule.cut_area(cut).name}"
  </button>
}

fn reason_for(schedule: Schedule, at: Size, loss: Loss) -> Text {
  cause = accounts.cause_of(schedule, at, loss.cut)
  why = match cause.reason {
    :is_lowest => "priority {schedule.county.districts[at].priority} is the lowest there"
    :lower_are_exhausted => "its lower priorities were exhausted"
    :lower_are_protected => "its lower priorities had nothing left above their protected rates"
  }

  "{loss.area.name} was {mills(cause.excess)} over its cap, and {why}."
}

fn why_not_up(schedule: Schedule, at: Size) -> Text {
  up = mills(schedule.final_rates[at] + hundredth)
  obstacle = bill_rounding.obstacle(
    schedule.county,
    schedule.requested_rates(),
    schedule.final_rates,
    at,
  ) else panic("a half only goes down for an obstacle")
  match obstacle {
    :request => "It couldn't go up to {up}, which is above its requested rate."
    :cap(area) => "It couldn't go up to {up}, which would put {area.name} over its cap."
  }
}

fn reach_of(loss: Loss) -> Text {
  fall = "The rate fell from {mills(loss.before)} to {mills(loss.after)}"
  if loss.elsewhere == 0 {
    "{fall}."
  } else {
    "{fall}, and {dollars(loss.elsewhere)} of the loss was in other areas."
  }
}
