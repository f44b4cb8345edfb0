import extra/sortable/moves { Place }
import ./fixtures { small_county }

test "a deleted area leaves its districts, so that a saved copy can be opened again" {
  expect without_area(small_county(), 12).districts[1].area_ids == Set.of([13])
}

test "a change leaves its area or district where it was, since their order settles ties" {
  county = small_county()
  expect with_area(county, Area { ..county.areas[0], value: 5 }).areas.map(it => it.id)
    == [11, 12, 13]
  changed = with_district(county, District { ..county.districts[1], request: 5 })
  expect changed.districts.map(it => it.id) == [21, 22, 23, 24]
}

test "a district that's dropped ahead of another in its row comes before it" {
  move = Move {
    id: 24,
    from: Place { list: 2, index: 1 },
    to: Place { list: 1, index: 0 },
    before: 23,
  }

  moved = with_move(small_county(), move, 2)
  expect moved.districts.map(it => (it.id, Int(it.priority)))
    == [(21, 1), (22, 3), (24, 2), (23, 2)]
}
