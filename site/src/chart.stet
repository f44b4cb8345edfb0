// The chart of one step. It scrolls on a screen, and gives way to a printout on paper.
import page
import ./columns { Columns }
import ./cuts { Schedule }
import ./printout { Printout }
import ./scenes
import ./strip { Strip }

// Shows the county after this step, and marks what the step changed.
pub view Chart(schedule: Schedule, step: Size) {
  var is_printing = false
  live scene = scenes.of(schedule, step)
  live every_area = Columns { from: 0, count: schedule.county.areas.size }

  // The printout is only drawn while it's needed, so that it doesn't slow the screen.
  task follow_printing {
    loop {
      await Window.wait_for(["beforeprint"])
      @is_printing = true
      await Window.wait_for(["afterprint"])
      @is_printing = false
    }
  }

  // A chart that's too wide to fit scrolls to the area that was cut, or the first that rose.
  task follow_step {
    restart on step

    await next_draw()
    column = page.rect("#chart :is(.is-cut, .added)") else return
    whole = page.rect("#chart .chart") else return
    frame = page.rect("#chart") else return
    left = column.x - whole.x - frame.width / 2.0
    Window.scroll("chart", left.round().to_int() else 0, 0)
  }

  <div
    id="chart"
    class="scroller"
    role="group"
    aria-label="Rates by area"
    tabindex="0"
    on.keydown.left={keep_for_scrolling(event)}
    on.keydown.right={keep_for_scrolling(event)}
  >
    <Strip county={schedule.county} scene={@scene} columns={@every_area}/>
  </div>
  if @is_printing { <Printout county={schedule.county} scene={@scene}/> }
}

// Elsewhere the arrows step through the cuts, but they're a keyboard's only way along a wide chart.
fn keep_for_scrolling(arrow: KeyEvent) {
  whole = page.rect("#chart .chart") else return
  frame = page.rect("#chart") else return
  if whole.width > frame.width { arrow.stop_propagation() }
}
