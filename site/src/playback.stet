// How far through the cuts the analyst has stepped.
import ./workspace

const time_per_step = 3s

var wanted: Size = 0

// The county can change a moment before `start_over` hears of it.
pub live step: Size = min(@wanted, workspace.schedule.last_step())
pub live is_at_end = @step == workspace.schedule.last_step()
pub live is_playing = play.running

// A changed county has different cuts, so the old place among them means nothing.
task start_over {
  restart on workspace.county

  go_to(0)
}

pub fn go_to(step: Int) {
  pause()
  @wanted = step.clamp(0, workspace.schedule.last_step())
}

pub fn forward() { go_to(@step + 1) }

pub fn back() { go_to(@step - 1) }

pub fn pause() { play.stop() }

pub fn play_or_pause() {
  if @is_playing { pause() } else { play() }
}

action play() {
  skip if running

  @wanted = if @is_at_end { 0 } else { @step + 1 }
  while not @is_at_end {
    await sleep(time_per_step)
    @wanted += 1
  }
}
