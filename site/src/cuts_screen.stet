// The screen that steps through the cuts.
import icons { Icon }
import ./chart { Chart }
import ./cuts { Schedule }
import ./playback
import ./story { Story }

pub view CutsScreen(schedule: Schedule) {
  <div class="beside">
    <section id="cuts" class="panel" aria-label="The cuts" tabindex="-1">
      <div class="controls">
        <Timeline schedule={schedule}/>
        <Buttons has_cuts={schedule.cut_count() > 0}/>
      </div>
      <Chart schedule={schedule} cuts_made={playback.cuts_made}/>
    </section>
    <Story schedule={schedule} cuts_made={playback.cuts_made}/>
  </div>
}

view Timeline(schedule: Schedule) {
  <ol class="timeline" aria-label="Steps">
    <Milestone cut={0}>"Requests"</Milestone>
    for n, at in schedule.cut_areas key n {
      <Milestone cut={n + 1}>"{n + 1}. {schedule.county.areas[at].name}"</Milestone>
    }
  </ol>
}

view Milestone(cut: Int, children: view()) {
  <li class.is-reached={cut <= playback.cuts_made}>
    <button
      class="small"
      aria-current={if cut == playback.cuts_made { "step" } else { "false" }}
      on.click={playback.go_to(cut)}
    >
      children()
    </button>
  </li>
}

view Buttons(has_cuts: Bool) {
  live play_label = if playback.is_playing { "Pause" } else { "Play" }

  <div class="buttons">
    <button
      class="icon"
      aria-label="Previous cut"
      data-tip="Previous cut"
      data-tip-keys="←"
      disabled={playback.cuts_made == 0}
      on.click={playback.back()}
    >
      <Icon name={icons.arrow_left}/>
    </button>
    <button
      class="icon"
      aria-label={@play_label}
      data-tip={@play_label}
      disabled={not has_cuts}
      on.click={playback.play_or_pause()}
    >
      <Icon name={if playback.is_playing { icons.pause } else { icons.play }}/>
    </button>
    <button class="primary" disabled={playback.is_at_end} on.click={playback.forward()}>
      "Next cut" <Icon name={icons.arrow_right}/>
    </button>
  </div>
}
