// A district's line across a strip, with a stop under each area that it covers.
import ./colors { color_class }
import ./columns { Columns }
import ./county { County, District }
import ./figures { mills }
import ./navigation
import ./scenes { Scene }

// `at` is the district's position in the county.
pub view Territory(county: County, scene: Scene, columns: Columns, at: Size) {
  live district = county.districts[at]
  live stops = county.territory(@district)
  live rate = scene.rates[at]
  live change = @rate - scene.before[at]

  <div
    class="band territory {color_class(county, @district)}"
    class.is-trimmed={@change < 0}
    class.is-raised={@change > 0}
  >
    <Label district={@district} rate={@rate}/>
    if scene.cut_area is some(cut_area) and columns.has(cut_area) {
      <div class="spotlight" style.--from={columns.column_of(cut_area)}></div>
    }
    if columns.stretch_of(@stops) is some(stretch) {
      <div
        class="line"
        class.comes-in={stretch.comes_in}
        class.goes-on={stretch.goes_on}
        style.--from={stretch.first}
        style.--span={stretch.span}
      ></div>
    }
    for stop in @stops if columns.has(stop) {
      <div
        class="stop"
        class.is-origin={scene.cut_area == stop}
        role="img"
        aria-label="Covers {county.areas[stop].name}"
        style.--from={columns.column_of(stop)}
        style.--distance={(stop - (scene.cut_area else stop)).abs()}
      >
        if @change != 0 and not scene.is_still { <span class="pulse" key={@rate}></span> }
      </div>
    }
  </div>
}

view Label(district: District, rate: Int) {
  <div class="label">
    <span class="rank" data-tip="Priority {district.priority}">"{district.priority}"</span>
    <button class="plain name" on.click={navigation.explain(district.id)}>{district.name}</button>
    <span class="rate">{mills(rate)}</span>
  </div>
}
