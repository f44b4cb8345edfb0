// The county's cap, what it costs the districts, and the switches for what follows the cuts.
import icons { Icon }
import ./books
import ./county { Cap, County }
import ./cuts { Schedule }
import ./edits
import ./entry
import ./figures { dollars, mills }
import ./forms { FormDialog, TextField }
import ./workspace

const nudge = 250

pub view CapPanel(schedule: Schedule) {
  var is_editing = false
  live county = schedule.county
  live final = books.of(schedule)

  <section class="panel">
    <header>
      <h2>"County cap"</h2>
      <button on.click={@is_editing = true}><Icon name={icons.pencil}/>"Name and cap"</button>
    </header>
    <div class="dial">
      <Nudge county={@county} change={-nudge}/>
      <div><b>{mills(@county.cap)}</b>" mills"</div>
      <Nudge county={@county} change={nudge}/>
    </div>
    <div class="note" class.is-good={schedule.cut_count() == 0} role="status">
      if schedule.cut_count() == 0 {
        "No cuts are needed."
      } else {
        "Districts lose {dollars(@final.lost_to_cuts)} in {schedule.cut_count().with_noun("cut", "cuts")}."
        if @county.gives_back { " They get {dollars(@final.given_back)} of it back." }
      }
    </div>
    <label>
      <input
        type="checkbox"
        role="switch"
        checked={@county.gives_back}
        on.change={workspace.save(edits.with_giving_back(@county, checked))}
      />
      "Give back unused room"
    </label>
    <label>
      <input
        type="checkbox"
        role="switch"
        checked={@county.rounds_rates}
        on.change={workspace.save(edits.with_bill_rounding(@county, checked))}
      />
      "Round rates for the tax bill"
    </label>
  </section>
  if @is_editing {
    <CountyForm county={@county} on.close={@is_editing = false}/>
  }
}

view Nudge(county: County, change: Int) {
  live nudged = Cap.of(county.cap + change)
  live label = "{if change > 0 { "Raise" } else { "Lower" }} the cap by {mills(change.abs())}"

  <button
    class="icon"
    aria-label={@label}
    data-tip={@label}
    disabled={@nudged is none}
    on.click={
      if @nudged is some(cap) {
        workspace.save(edits.with_name_and_cap(county, county.name, cap))
      }
    }
  >
    <Icon name={if change > 0 { icons.plus } else { icons.minus }}/>
  </button>
}

view CountyForm(county: County, on.close) {
  var typed = entry.of_county(county)
  live form = forms.submission(on.done: on.close())

  <FormDialog
    title="The county"
    on.save={@form.attempt(() => @typed.saved_in(county))}
    on.close={on.close()}
  >
    <TextField field={:name} label="Name" problem={@form.problem} text={edit @typed.name}/>
    <TextField
      field={:cap}
      label="Cap"
      hint="In mills. It limits the total rate of every area that has no cap of its own."
      problem={@form.problem}
      text={edit @typed.cap}
    />
  </FormDialog>
}
