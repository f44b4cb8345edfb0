import test_tabs { BoundingBox, BrowserTab, becomes_true, css, open_tab }
import ./browsing { open_county, shows_area }
import ./examples
import ./fixtures { dense_county }

with test_tabs

// How much of upright Letter paper is printed on, in pixels, inside Chromium's margins of 0.4 inch.
const letter = (739, 979)

fn print_on(tab: BrowserTab, paper: (Int, Int)) {
  tab.set_printing(true)
  tab.resize(paper.0, paper.1)
}

// The names of the areas that lie wholly within the chart's panel.
fn whole_areas(tab: BrowserTab) -> List<Text> {
  panel = tab.bounding_box(css("#cuts"))
  names = tab.texts(css(".caption strong"))
  var whole = List<Text>()
  for at, area in tab.bounding_boxes(css(".area")) {
    if panel.x <= area.x and area.x + area.width <= panel.x + panel.width { whole.push(names[at]) }
  }

  whole
}

test "the example prints with all eight areas" {
  tab = open_tab("/")
  print_on(tab, letter)
  expect whole_areas(tab) == examples.alder_county().areas.map(area => area.name)
  expect tab.texts(css(".caption"))[6..]
    == ["Orchards 10.986 cap 10.000 0.986 over", "Pinecrest 10.065 cap 10.000 0.065 over"]
  expect tab.bounding_boxes(css(".stop[aria-label='Covers Pinecrest']")).size == 3
}

test "a chart that's scrolled to its end prints whole, and is there again afterward" {
  set_time_limit(120s)
  county = dense_county(30, 2)
  tab = open_county(county)
  tab.scroll_by(css("#chart"), 5_000.0, 0.0)
  expect becomes_true(2s, () => shows_area(tab, "Area 29"))
  print_on(tab, letter)
  expect whole_areas(tab) == county.areas.map(area => area.name)
  tab.resize(1280, 800)
  tab.set_printing(false)
  expect shows_area(tab, "Area 29") and not shows_area(tab, "Area 0")
}

// Schools covers every area, Fire every third, and Parks just the first and the last.
fn patchy_county(area_count: Size) -> County {
  var county = dense_county(area_count, 0)
  ids = county.areas.map(area => area.id)
  county.cap = 5_000
  county.districts = [
    examples.district(1, "Schools", :school, 4_000 * area_count, 1, ids),
    examples.district(
      2,
      "Fire",
      :fire,
      2_000 * area_count.ceil_div(3),
      2,
      ids.filter(id => id % 3 == 0),
    ),
    examples.district(3, "Parks", :park, 2_000, 3, [0, area_count - 1]),
  ]
  county
}

// Reads each stop as a person would: by the name at its left, and the nearest area above it.
fn stops_as_read(tab: BrowserTab) -> List<(Text, Text)> {
  (areas, area_names) = (tab.bounding_boxes(css(".area")), tab.texts(css(".caption strong")))
  (labels, districts) = (tab.bounding_boxes(css(".name")), tab.texts(css(".name")))
  tab.bounding_boxes(css(".stop")).filter_map(stop => {
    leftward = BoundingBox { ..stop, x: 0.0, width: stop.x }
    upward = BoundingBox { ..stop, y: stop.y - 500.0, height: 500.0 }
    district = try labels.find_where(label => label.overlaps(leftward))
    area = try areas.find_last_where(area => area.overlaps(upward))
    some((districts[district], area_names[area]))
  })
}

test "on any paper, every area is printed once and to one scale, with its stops" {
  set_time_limit(300s)
  county = patchy_county(each(1, 6, 7, 10, 19))
  tab = open_county(county)
  tab.click("Next cut")
  covered = county.districts.flat_map(district => {
    county.areas.filter(area => district.covers(area)).map(area => (district.name, area.name))
  })

  // These are Letter and A4, upright and then on their sides, Legal on its side, and A5.
  for paper in [letter, (717, 1_046), (979, 739), (1_046, 717), (1_267, 739), (483, 717)] {
    print_on(tab, paper)
    expect whole_areas(tab) == county.areas.map(area => area.name)
    expect stops_as_read(tab).sorted() == covered.sorted()
    areas = tab.bounding_boxes(css(".area"))
    expect areas.all(area => area.width > 75.0 and (area.width - areas[0].width).abs() < 1.0)
    schools = tab.bounding_boxes(css(".block.kind-school"))
    expect schools.size == areas.size and tab.bounding_boxes(css(".tower .cap")).size == areas.size
    expect schools.all(block => (block.height - schools[0].height).abs() < 1.0)
  }
}

test "each paper is chosen from its least width, at which its areas still have room" {
  set_time_limit(120s)
  (paper, narrower) = each((Paper.medium, Paper.narrow), (Paper.wide, Paper.medium))
  tab = open_county(dense_county(9, 1))
  least = F64(paper.least_rem * 16)
  var chosen = Set<Text>()

  // The window is wider than the chart by the margins around it, which are under 80 pixels.
  for margins in 40..80 by 2 {
    print_on(tab, (paper.least_rem * 16 + margins, 979))
    expected = if tab.bounding_box(css(".printout")).width >= least { paper } else { narrower }
    areas = tab.bounding_boxes(css(".area"))
    expect areas.count(area => area.y == areas[0].y) == expected.areas_across
    expect areas[0].width >= 4.75 * 16.0 and not tab.overflows_horizontally(css(".printout"))
    chosen.add(expected.name)
  }

  expect chosen.size == 2
}

test "a line runs to a printed strip's edge only if its district goes on beyond it" {
  var county = patchy_county(19)
  county.districts[2].area_ids = Set.of([4, 13])
  tab = open_county(county)
  print_on(tab, letter)
  first = tab.bounding_boxes(css(".area"))[0]
  columns = tab.bounding_boxes(css(".kind-park .line")).map(line => {
    ((line.x - first.x) / first.width).to_fixed(1) + "+" + (line.width / first.width).to_fixed(1)
  })

  expect columns == ["4.5+1.5", "0.0+6.0", "0.0+1.5"]
}

test "a printed cut is marked in its own area alone, and no printout is left afterward" {
  tab = open_tab("/")
  tab.click("4. Orchards")
  for _ in 0..2 {
    expect tab.count(css(".printout")) == 0
    print_on(tab, letter)
    expect tab.texts(css(".is-cut strong")) == ["Orchards"]
    (cut, spotlights) = (tab.bounding_box(css(".is-cut")), tab.bounding_boxes(css(".spotlight")))
    expect spotlights.size == 9
      and spotlights.all(it => (it.x - cut.x).abs() < 1.0 and it.y > cut.y)
    tab.set_printing(false)
  }
}

test "the Giving back step prints with its rises, and with its own key on each strip" {
  tab = open_county(fixtures.giving(examples.alder_county()))
  tab.click("Giving back")
  print_on(tab, letter)
  expect tab.texts(css(".caption .total"))
    == ["8.000", "8.000", "8.836", "8.623", "9.470", "10.000", "10.000", "9.539"]
  expect tab.texts(css(".added span")) == ["+0.375", "+0.375", "+0.375", "+0.375"]
  expect tab.texts(css(".key li"))
    == ["Cap", "Over the cap", "Given back", "Cap", "Over the cap", "Given back"]
}
