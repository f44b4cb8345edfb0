// Explains one district's lost revenue, from its request down to what it levies.
import ./accounts { Account, Loss }
import ./colors { color_class }
import ./cuts { Schedule }
import ./figures { dollars, mills, percent_of }
import ./giving_story { what_stopped }
import ./navigation
import ./protection

pub view Explanation(schedule: Schedule, at: Size) {
  live account = accounts.account(schedule, at, schedule.step_count())
  live district = @account.district
  live room = accounts.room_to_restore(schedule, at)

  <aside
    id="explanation"
    class="panel {color_class(schedule.county, @district)}"
    aria-label="Explanation"
    tabindex="-1"
  >
    <hgroup><p class="eyebrow">"Where the request went"</p><h2>{@district.name}</h2></hgroup>
    <div class="bar" aria-hidden="true">
      kept = percent_of(@account.levied - @account.given_back, @district.request)
      <div class="kept" style.width="{kept}%"></div>
      for loss in @account.losses {
        <div class="lost" style.width="{percent_of(loss.dollars, @district.request)}%"></div>
      }
      // What was given back covers that much of the losses.
      if @account.given_back > 0 {
        <div
          class="regained"
          style.left="{kept}%"
          style.width="{percent_of(@account.given_back, @district.request)}%"
        ></div>
      }
    </div>
    <Ledger schedule={schedule} at={at} account={@account}/>
    if @account.losses.is_empty() {
      <div class="note is-good">"No cut took anything from this district."</div>
    } else if schedule.county.gives_back and @account.unrounded_rate == @account.rate_after_cuts {
      <div class="note">
        <strong>"Nothing could be given back. "</strong>{what_stopped(schedule, at)}
      </div>
    } else if @room > 0 {
      <div class="note">
        <strong>"Later cuts left room for {mills(@room)} mills of this rate. "</strong>
        "That much would now fit in all of its areas, if no other district took any back. "
        "Room only goes back if “Give back unused room” is on."
      </div>
    }
  </aside>
}

view Ledger(schedule: Schedule, at: Size, account: Account) {
  <ul class="ledger">
    <li><div>"Requested"</div><b>{dollars(account.district.request)}</b></li>
    if account.untaxed > 0 {
      <li>
        <div>"No territory"<small>"It covers no area, so it has nothing to tax."</small></div>
        <b class="danger">"−{dollars(account.untaxed)}"</b>
      </li>
    }
    if account.rounding > 0 {
      <li>
        <div>
          "Rounding"
          <small>"Its rate was rounded down to {mills(account.requested_rate)} mills."</small>
        </div>
        <b>"−{dollars(account.rounding)}"</b>
      </li>
    }
    for cut in 1..=schedule.cut_count() {
      fared = protection.in_cut(schedule, at, cut)
      if account.losses.first_where(it => it.cut == cut) is some(loss) {
        <li>
          <div>
            <CutLink schedule={schedule} cut={cut}/>
            <small>{reason_for(schedule, at, loss)}</small>
            <small>{reach_of(loss)}</small>
            if fared == :held {
              <small class="protection success">
                "Its protection held at {mills(loss.after)}."
              </small>
            } else if fared == :gave_way {
              <small class="protection danger">
                "Nothing unprotected was left in {loss.area.name}, so its protected rate of "
                "{mills(account.district.protected_rate)} gave way."
              </small>
            }
          </div>
          <b class="danger">"−{dollars(loss.dollars)}"</b>
        </li>
      } else if fared == :held {
        <li>
          <div>
            <CutLink schedule={schedule} cut={cut}/>
            <small class="protection success">"Its protection held, so it gave nothing."</small>
          </div>
        </li>
      }
    }
    if account.unrounded_rate > account.rate_after_cuts {
      <li>
        <div>
          <button class="link" on.click={navigation.show_step(schedule.step_count())}>
            "Given back"
          </button>
          <small>
            "The rate rose from {mills(account.rate_after_cuts)} to {mills(account.unrounded_rate)}."
          </small>
          <small>{what_stopped(schedule, at)}</small>
        </div>
        <b class="success">"+{dollars(account.given_back)}"</b>
      </li>
    }
    <li class="sum">
      <div>"Levied"<small>"{mills(account.rate)} mills on {dollars(account.tax_base)}"</small></div>
      <b>{dollars(account.levied)}</b>
    </li>
  </ul>
}

view CutLink(schedule: Schedule, cut: Size) {
  <button class="link" on.click={navigation.show_step(cut)}>
    "Cut {cut}, in {schedule.county.areas[schedule.cut_areas[cut - 1]].name}"
  </button>
}

fn reason_for(schedule: Schedule, at: Size, loss: Loss) -> Text {
  cause = accounts.cause_of(schedule, at, loss.cut)
  why = match cause.reason {
    :is_lowest => "priority {schedule.county.districts[at].priority} is the lowest there"
    :lower_are_exhausted => "its lower priorities were exhausted"
    :lower_are_protected => "its lower priorities had nothing left above their protected rates"
  }

  "{loss.area.name} was {mills(cause.excess)} over its cap, and {why}."
}

fn reach_of(loss: Loss) -> Text {
  fall = "The rate fell from {mills(loss.before)} to {mills(loss.after)}"
  if loss.elsewhere == 0 {
    "{fall}."
  } else {
    "{fall}, and {dollars(loss.elsewhere)} of the loss was in other areas."
  }
}
