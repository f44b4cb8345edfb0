// The screen on which the county is entered.
import ./areas_panel { AreasPanel }
import ./cuts { Schedule }
import ./districts_panel { DistrictsPanel }

pub view CountyScreen(schedule: Schedule) {
  <div class="beside">
    <div class="panels">
      <DistrictsPanel schedule={schedule}/>
      <AreasPanel county={schedule.county}/>
    </div>
  </div>
}
