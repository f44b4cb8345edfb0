// A tower of rates for each area. Under the towers, a line for each district joins the areas that
// it covers, so that a cut can be followed from one area into the others.
import page
import ./colors { Swatch, color_class }
import ./county { Area, County }
import ./cuts { Schedule }
import ./figures { mills, percent_of }
import ./navigation

// A block that's shorter than this has no room for its rate.
const least_labeled_percent = 6.0

// A district has a piece in each area that it covers. Animating more than this stalls the page.
const most_moving_pieces = 1_000

// How many areas fit across, each about as wide as it's drawn on a screen. Letter and A4 are medium
// when they're upright, and wide on their sides.
table Paper | areas_across: Size {
  narrow    | 3
  medium    | 6
  wide      | 9
}

// Shows the county after this step, and marks what the step changed.
pub view Chart(schedule: Schedule, step: Size) {
  var is_printing = false
  live area_count = schedule.county.areas.size

  // The printout is only drawn while it's needed, so that it doesn't slow the screen.
  task follow_printing {
    loop {
      await Window.wait_for(["beforeprint"])
      @is_printing = true
      await Window.wait_for(["afterprint"])
      @is_printing = false
    }
  }

  // A chart that's too wide to fit scrolls to the area that was cut, or the first that rose.
  task follow_step {
    restart on step

    await next_draw()
    column = page.rect("#chart :is(.is-cut, .added)") else return
    whole = page.rect("#chart .chart") else return
    frame = page.rect("#chart") else return
    left = column.x - whole.x - frame.width / 2.0
    Window.scroll("chart", left.round().to_int() else 0, 0)
  }

  <div
    id="chart"
    class="scroller"
    role="group"
    aria-label="Rates by area"
    tabindex="0"
    on.keydown.left={keep_for_scrolling(event)}
    on.keydown.right={keep_for_scrolling(event)}
  >
    <Strip schedule={schedule} step={step} from={0} across={@area_count}/>
  </div>
  if @is_printing { <Printout schedule={schedule} step={step}/> }
}

// Paper can't scroll, so the areas go on in strips below. Only the styles are told how wide the
// paper is, so this draws the strips for each width, and they choose.
view Printout(schedule: Schedule, step: Size) {
  live area_count = schedule.county.areas.size

  <div class="printout">
    for paper in Paper.all {
      across = min(paper.areas_across, @area_count)
      <div class="paper-{paper.name}">
        for n in 0..@area_count.ceil_div(paper.areas_across) {
          <Strip schedule={schedule} step={step} from={n * across} across={across}/>
        }
      </div>
    }
  </div>
}

// The areas from this position on, as many as go across, at the whole county's scale.
view Strip(schedule: Schedule, step: Size, from: Size, across: Size) {
  live county = schedule.county
  live rates: List<Int> = schedule.rates_after(step)
  live before: List<Int> = schedule.rates_before(step)
  live cut_area: Size? = if schedule.step(step) is :cut(cut) {
    schedule.cut_area_at(cut)
  } else {
    none
  }

  live top = top_of_scale(@county, schedule.requested_rates(), @before)
  live is_still = @county.districts.sum(district => district.area_ids.size) > most_moving_pieces
  live end = min(from + across, @county.areas.size)

  <div class="chart" class.is-still={@is_still} style.--areas={across}>
    <div class="band">
      <Key is_giving_back={schedule.step(step) == :giving_back}/>
      for column, area in @county.areas[from..@end] {
        <div class="area" class.is-cut={@cut_area == from + column}>
          <Tower county={@county} area={area} rates={@rates} before={@before} top={@top}/>
          <Caption county={@county} area={area} rates={@rates}/>
        </div>
      }
    </div>
    for at in @county.by_priority().reversed() key @county.districts[at].id {
      <Territory
        county={@county}
        at={at}
        from={from}
        end={@end}
        rate={@rates[at]}
        before={@before[at]}
        cut_area={@cut_area}
        is_still={@is_still}
      />
    }
  </div>
}

// Elsewhere the arrows step through the cuts, but they're a keyboard's only way along a wide chart.
fn keep_for_scrolling(arrow: KeyEvent) {
  whole = page.rect("#chart .chart") else return
  frame = page.rect("#chart") else return
  if whole.width > frame.width { arrow.stop_propagation() }
}

// The scale holds still from cut to cut, unless an outsized request would flatten the later steps.
fn top_of_scale(county: County, requested: [Int], shown: [Int]) -> Int {
  highest_cap = county.areas.map(area => county.cap_of(area)).max() else 0
  steady = tallest(county, requested).clamp(highest_cap, 2 * highest_cap)
  max(steady, tallest(county, shown))
}

fn tallest(county: County, rates: [Int]) -> Int {
  county.areas.map(area => county.total_rate(area, rates)).max() else 0
}

view Key(is_giving_back: Bool) {
  <div class="label key">
    <ul>
      <li><span class="sample cap"></span>"Cap"</li>
      <li><span class="sample overflow"></span>"Over the cap"</li>
      if is_giving_back {
        <li><span class="sample given"></span>"Given back"</li>
      } else {
        <li><span class="sample removed"></span>"Just removed"</li>
      }
    </ul>
    <p>"Rates are in mills: dollars per $1,000 of assessed value."</p>
    <p class="lines-key">"Each line joins a district's areas. Priority 1 is cut last."</p>
  </div>
}

view Tower(county: County, area: Area, rates: [Int], before: [Int], top: Int) {
  live stacked = county.by_priority().filter(at => county.districts[at].covers(area))
  live total = county.total_rate(area, rates)
  live cap = county.cap_of(area)
  live fall = county.total_rate(area, before) - @total

  <div
    class="tower"
    role="img"
    aria-label="{area.name}: {mills(@total)} mills, capped at {mills(@cap)}"
  >
    <div
      class="overflow"
      style.bottom="{percent_of(@cap, top)}%"
      style.height="{percent_of(max(@total - @cap, 0), top)}%"
    ></div>
    // The line is drawn first, so that it passes behind the blocks and their rates.
    <div class="cap" style.bottom="{percent_of(@cap, top)}%"></div>
    for at in @stacked key county.districts[at].id {
      district = county.districts[at]
      <div
        class="block {color_class(county, district)}"
        style.height="{percent_of(rates[at], top)}%"
        data-tip="{district.name}: {mills(rates[at])}"
      >
        if rates[at] > before[at] {
          <div class="given" style.height="{percent_of(rates[at] - before[at], rates[at])}%"></div>
        }
        if percent_of(rates[at], top) >= least_labeled_percent { <span>{mills(rates[at])}</span> }
      </div>
    }
    <div
      class="removed"
      class.is-empty={@fall <= 0}
      style.height="{percent_of(max(@fall, 0), top)}%"
    >
      if @fall > 0 { <span>"−{mills(@fall)}"</span> }
    </div>
    if @fall < 0 { <div class="added"><span>"+{mills(-@fall)}"</span></div> }
  </div>
}

view Caption(county: County, area: Area, rates: [Int]) {
  <div class="caption">
    <strong>{area.name}</strong>
    <span class="total">{mills(county.total_rate(area, rates))}</span>
    <small>"cap {mills(county.cap_of(area))}"</small>
    <Standing excess={county.excess(area, rates)}/>
  </div>
}

pub view Standing(excess: Int) {
  if excess > 0 {
    <span class="badge danger">"{mills(excess)} over"</span>
  } else if excess == 0 {
    <span class="badge success">"At cap"</span>
  } else {
    <span class="badge">"{mills(-excess)} under"</span>
  }
}

// The line of the district at this position, with a stop under each area that it covers. Only the
// part under the areas in `from..end` is drawn.
view Territory(
  county: County,
  at: Size,
  from: Size,
  end: Size,
  rate: Int,
  before: Int,
  cut_area: Size?,
  is_still: Bool,
) {
  live district = county.districts[at]
  live stops = county.territory(@district)

  <div
    class="band territory {color_class(county, @district)}"
    class.is-trimmed={rate < before}
    class.is-raised={rate > before}
  >
    <div class="label">
      <span class="rank" data-tip="Priority {@district.priority}">"{@district.priority}"</span>
      <button class="plain name" on.click={navigation.explain(@district.id)}>
        {@district.name}
      </button>
      <span class="rate">{mills(rate)}</span>
    </div>
    if cut_area is some(column) and from <= column < end {
      <div class="spotlight" style.--from={column - from}></div>
    }
    if @stops.first() is some(first)
        and @stops.last() is some(last)
        and first < end
        and last >= from {
      <div
        class="line"
        class.comes-in={first < from}
        class.goes-on={last >= end}
        style.--from={max(first, from) - from}
        style.--span={min(last + 1, end) - max(first, from)}
      ></div>
    }
    for column in @stops if from <= column < end {
      <div
        class="stop"
        class.is-origin={cut_area == column}
        role="img"
        aria-label="Covers {county.areas[column].name}"
        style.--from={column - from}
        style.--distance={(column - (cut_area else column)).abs()}
      >
        if rate != before and not is_still { <span class="pulse" key={rate}></span> }
      </div>
    }
  </div>
}
