// Which screen is showing, and which district is being explained.
import ./playback

pub table Screen | label: Str {
  county         | "Districts and rules"
  cuts           | "Cut by cut"
  results        | "Final rates"
}

pub var screen = Screen.cuts
pub var explained_id: Int? = none

pub fn show(screen: Screen) {
  playback.pause()
  @screen = screen
}

pub fn show_step(step: Int) {
  show(:cuts)
  playback.go_to(step)
  Window.focus("cuts")
}

// On a narrow screen the explanation is below the table, and the focus brings it into view.
pub fn explain(district_id: Int) {
  show(:results)
  @explained_id = district_id
  Window.focus("explanation")
}
