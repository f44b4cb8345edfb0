// A tower of rates for each area. Under the towers, a line for each district joins the areas that
// it covers, so that a cut can be followed from one area into the others.
import ./columns { Columns }
import ./county { County }
import ./scenes { Scene }
import ./territory { Territory }
import ./towers { Towers }

pub view Strip(county: County, scene: Scene, columns: Columns) {
  <div class="chart" class.is-still={scene.is_still} style.--areas={columns.count}>
    <Towers county={county} scene={scene} columns={columns}/>
    for at in county.by_priority().reversed() key county.districts[at].id {
      <Territory county={county} scene={scene} columns={columns} at={at}/>
    }
  </div>
}
