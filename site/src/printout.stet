// The chart on paper, which can't scroll, so its areas go on in strips below.
import ./columns { Columns }
import ./county { County }
import ./scenes { Scene }
import ./strip { Strip }

// How many areas fit across, each about as wide as it's drawn on a screen. Letter and A4 are medium
// when they're upright, and wide on their sides.
table Paper | areas_across: Size {
  narrow    | 3
  medium    | 6
  wide      | 9
}

// Only the styles are told how wide the paper is, so this draws the strips for each width, and they
// choose.
pub view Printout(county: County, scene: Scene) {
  <div class="printout">
    for paper in Paper.all {
      count = min(paper.areas_across, county.areas.size)
      <div class="paper-{paper.name}">
        for n in 0..county.areas.size.ceil_div(paper.areas_across) {
          <Strip county={county} scene={scene} columns={Columns { from: n * count, count }}/>
        }
      </div>
    }
  </div>
}
