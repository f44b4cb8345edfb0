// The top of a strip: a tower of rates for each of its areas, and the key to them.
import ./colors { color_class }
import ./columns { Columns }
import ./county { Area, County }
import ./figures { mills, percent_of }
import ./scenes { Scene }
import ./standing { Standing }

// A block that's shorter than this has no room for its rate.
const least_labeled_percent = 6.0

pub view Towers(county: County, scene: Scene, columns: Columns) {
  <div class="band">
    <Key is_giving_back={scene.is_giving_back}/>
    for column, area in county.areas[columns.from..min(columns.end(), county.areas.size)] {
      <div class="area" class.is-cut={scene.cut_area == columns.from + column}>
        <Tower
          county={county}
          area={area}
          rates={scene.rates}
          before={scene.before}
          top={scene.top}
        />
        <Caption county={county} area={area} rates={scene.rates}/>
      </div>
    }
  </div>
}

view Key(is_giving_back: Bool) {
  <div class="label key">
    <ul>
      <li><span class="sample cap"></span>"Cap"</li>
      <li><span class="sample overflow"></span>"Over the cap"</li>
      if is_giving_back {
        <li><span class="sample given"></span>"Given back"</li>
      } else {
        <li><span class="sample removed"></span>"Just removed"</li>
      }
    </ul>
    <p>"Rates are in mills: dollars per $1,000 of assessed value."</p>
    <p class="lines-key">"Each line joins a district's areas. Priority 1 is cut last."</p>
  </div>
}

view Tower(county: County, area: Area, rates: [Int], before: [Int], top: Int) {
  live stacked = county.by_priority().filter(at => county.districts[at].covers(area))
  live total = county.total_rate(area, rates)
  live cap = county.cap_of(area)
  live fall = county.total_rate(area, before) - @total

  <div
    class="tower"
    role="img"
    aria-label="{area.name}: {mills(@total)} mills, capped at {mills(@cap)}"
  >
    <div
      class="overflow"
      style.bottom="{percent_of(@cap, top)}%"
      style.height="{percent_of(max(@total - @cap, 0), top)}%"
    ></div>
    // The line is drawn first, so that it passes behind the blocks and their rates.
    <div class="cap" style.bottom="{percent_of(@cap, top)}%"></div>
    for at in @stacked key county.districts[at].id {
      district = county.districts[at]
      <div
        class="block {color_class(county, district)}"
        style.height="{percent_of(rates[at], top)}%"
        data-tip="{district.name}: {mills(rates[at])}"
      >
        if rates[at] > before[at] {
          <div class="given" style.height="{percent_of(rates[at] - before[at], rates[at])}%"></div>
        }
        if percent_of(rates[at], top) >= least_labeled_percent { <span>{mills(rates[at])}</span> }
      </div>
    }
    <div
      class="removed"
      class.is-empty={@fall <= 0}
      style.height="{percent_of(max(@fall, 0), top)}%"
    >
      if @fall > 0 { <span>"−{mills(@fall)}"</span> }
    </div>
    if @fall < 0 { <div class="added"><span>"+{mills(-@fall)}"</span></div> }
  </div>
}

view Caption(county: County, area: Area, rates: [Int]) {
  <div class="caption">
    <strong>{area.name}</strong>
    <span class="total">{mills(county.total_rate(area, rates))}</span>
    <small>"cap {mills(county.cap_of(area))}"</small>
    <Standing excess={county.excess(area, rates)}/>
  </div>
}
