// The screen on which the county is entered.
import ./areas_panel { AreasPanel }
import ./cap_panel { CapPanel }
import ./cuts { Schedule }
import ./districts_panel { DistrictsPanel }
import ./priority_panel { PriorityPanel }

pub view CountyScreen(schedule: Schedule) {
  <div class="beside">
    <div class="panels">
      <DistrictsPanel schedule={schedule}/>
      <AreasPanel county={schedule.county}/>
    </div>
    <div class="panels">
      <CapPanel schedule={schedule}/>
      if not schedule.county.districts.is_empty() { <PriorityPanel county={schedule.county}/> }
    </div>
  </div>
}
