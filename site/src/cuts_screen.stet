// The screen that steps through the cuts.
import icons { Icon }
import ./chart { Chart }
import ./cuts { Schedule }
import ./playback
import ./story { Story }

pub view CutsScreen(schedule: Schedule) {
  <div class="beside">
    <section id="cuts" class="panel" aria-label="The cuts" tabindex="-1">
      <div class="controls">
        <Timeline schedule={schedule}/>
        <Buttons schedule={schedule}/>
      </div>
      <Chart schedule={schedule} step={playback.step}/>
    </section>
    <Story schedule={schedule} step={playback.step}/>
  </div>
}

view Timeline(schedule: Schedule) {
  <ol class="timeline" aria-label="Steps">
    <Milestone step={0}>"Requests"</Milestone>
    for cut in 1..=schedule.cut_count() {
      <Milestone step={cut}>"{cut}. {schedule.cut_area(cut).name}"</Milestone>
    }
    if schedule.has_giving_back_step() {
      <Milestone step={schedule.last_step()}>"Giving back"</Milestone>
    }
  </ol>
}

view Milestone(step: Int, children: view()) {
  <li class.is-reached={step <= playback.step}>
    <button
      class="small"
      aria-current={if step == playback.step { "step" } else { "false" }}
      on.click={playback.go_to(step)}
    >
      children()
    </button>
  </li>
}

view Buttons(schedule: Schedule) {
  live play_label = if playback.is_playing { "Pause" } else { "Play" }
  live is_giving_next = schedule.step_after(playback.step) is some(:giving_back)

  <div class="buttons">
    <button
      class="icon"
      aria-label="Previous cut"
      data-tip="Previous cut"
      data-tip-keys="←"
      disabled={playback.step == 0}
      on.click={playback.back()}
    >
      <Icon name={icons.arrow_left}/>
    </button>
    <button
      class="icon"
      aria-label={@play_label}
      data-tip={@play_label}
      disabled={schedule.cut_count() == 0}
      on.click={playback.play_or_pause()}
    >
      <Icon name={if playback.is_playing { icons.pause } else { icons.play }}/>
    </button>
    <button class="primary" disabled={playback.is_at_end} on.click={playback.forward()}>
      if @is_giving_next { "Give back" } else { "Next cut" }
      <Icon name={icons.arrow_right}/>
    </button>
  </div>
}
