// Explains one district's lost revenue, from its request down to what it levies.
import ./accounts { Account }
import ./colors { color_class }
import ./cuts { Schedule }
import ./figures { mills, percent_of }
import ./ledger { Ledger }
import ./what_stopped

pub view Explanation(schedule: Schedule, at: Size) {
  live account = accounts.account(schedule, at)
  live district = @account.district

  <aside
    id="explanation"
    class="panel {color_class(schedule.county, @district)}"
    aria-label="Explanation"
    tabindex="-1"
  >
    <hgroup><p class="eyebrow">"Where the request went"</p><h2>{@district.name}</h2></hgroup>
    <Bar account={@account}/>
    <Ledger schedule={schedule} at={at} account={@account}/>
    <Note schedule={schedule} at={at} account={@account}/>
  </aside>
}

// The whole bar is the request. What was regained after the cuts covers that much of the losses.
view Bar(account: Account) {
  request = account.district.request
  regained = max(account.given_back + account.bill_rounding, 0)
  kept = percent_of(account.levied - regained, request)

  <div class="bar" aria-hidden="true">
    <div class="kept" style.width="{kept}%"></div>
    for loss in account.losses {
      <div class="lost" style.width="{percent_of(loss.dollars, request)}%"></div>
    }
    if regained > 0 {
      <div
        class="regained"
        style.left="{kept}%"
        style.width="{percent_of(regained, request)}%"
      ></div>
    }
  </div>
}

// Says what the ledger has no entry for: that nothing was cut, or why nothing came back.
view Note(schedule: Schedule, at: Size, account: Account) {
  if account.losses.is_empty() {
    <div class="note is-good">"No cut took anything from this district."</div>
  } else if schedule.county.gives_back and account.unrounded_rate == account.rate_after_cuts {
    <div class="note">
      <strong>"Nothing could be given back. "</strong>
      {what_stopped.beside_final_rates(schedule, at)}
    </div>
  } else {
    <RoomLeft schedule={schedule} at={at}/>
  }
}

view RoomLeft(schedule: Schedule, at: Size) {
  room = accounts.room_to_restore(schedule, at)

  if room == 0 { return }

  <div class="note">
    <strong>"Later cuts left room for {mills(room)} mills of this rate. "</strong>
    if schedule.county.rounds_rates {
      "Before bill rounding, that much would fit "
    } else {
      "That much would now fit "
    }
    "in all of its areas, if no other district took any back. "
    "Room only goes back if “Give back unused room” is on."
  </div>
}
