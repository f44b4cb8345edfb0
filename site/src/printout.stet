// The chart on paper, which can't scroll, so its areas go on in strips below.
import ./columns { Columns }
import ./county { County }
import ./scenes { Scene }
import ./strip { Strip }

// printout.css chooses a paper once the chart is `least_rem` wide, and a test holds it to these
// widths. At 40rem and at 55rem, the labels' 11.5rem leave each area at least 4.75rem, or about its
// width on a screen. Letter and A4 are medium when they're upright, and wide on their sides.
table Paper | areas_across: Size | least_rem: Int {
  narrow    | 3                  | 0
  medium    | 6                  | 40
  wide      | 9                  | 55
}

// Only the styles are told how wide the paper is, so this draws the strips for each width, and they
// choose.
pub view Printout(county: County, scene: Scene) {
  <div class="printout">
    for paper in Paper.all {
      count = min(paper.areas_across, county.areas.size)
      <div class="paper-{paper.name}">
        for n in 0..county.areas.size.ceil_div(paper.areas_across) {
          <Strip county={county} scene={scene} columns={Columns { from: n * count, count }}/>
        }
      </div>
    }
  </div>
}
