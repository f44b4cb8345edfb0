// The screen on which the county is entered.
import ./areas_panel { AreasPanel }
import ./cuts { Schedule }

pub view CountyScreen(schedule: Schedule) {
  <div class="beside">
    <div class="panels">
      <AreasPanel county={schedule.county}/>
    </div>
  </div>
}
