import ./county { Area, Cap, County, District, EnteredRate, Kind, max_areas, max_districts }
import ./examples { district }

// A county that's small enough to work by hand. These are its requested rates, in mills.
//
//              Priority   North   Middle   South
//     Schools         1   6.000    6.000   6.000
//     Fire            2   3.000    3.000
//     Parks           3            2.000   2.000
//     Library         3   1.000    1.000
//     Total              10.000   12.000   8.000
//     Cap                 8.500   10.000  10.000
//
// Middle is cut first, by 2.000, which leaves Parks at 0.667 and Library at 0.333. North is then
// 0.833 over, which takes the rest of Library and 0.500 of Fire.
pub fn small_county() -> County {
  County {
    name: "Small County",
    cap: 10_000,
    areas: [
      Area { id: 11, name: "North", value: 100_000_000, own_cap: 8_500 },
      Area { id: 12, name: "Middle", value: 200_000_000 },
      Area { id: 13, name: "South", value: 300_000_000 },
    ],
    districts: [
      district(21, "Schools", :school, 3_600_000, 1, [11, 12, 13]),
      district(22, "Parks", :park, 1_000_000, 3, [12, 13]),
      district(23, "Fire", :fire, 900_000, 2, [11, 12]),
      district(24, "Library", :library, 300_250, 3, [11, 12]),
    ],
  }
}

// Center is cut first, and Parks loses 2.000 of its 5.000. The cuts in West and East then lower the
// fire districts by 1.500 and 1.400, which leaves Center more room than Parks lost.
pub fn roomy_county() -> County {
  County {
    name: "Roomy County",
    cap: 9_000,
    areas: [
      Area { id: 1, name: "Center", value: 1_000_000 },
      Area { id: 2, name: "West", value: 1_000_000, own_cap: 1_500 },
      Area { id: 3, name: "East", value: 1_000_000, own_cap: 1_600 },
    ],
    districts: [
      district(1, "Parks", :park, 5_000, 2, [1]),
      district(2, "West Fire", :fire, 6_000, 1, [1, 2]),
      district(3, "East Fire", :fire, 6_000, 1, [1, 3]),
    ],
  }
}

// Every cut, loss and rounding here is the smallest that there can be. Center and West are each one
// unit over, and Marsh is exactly at its cap. Both districts start at 10 units.
pub fn tiny_county() -> County {
  County {
    name: "Tiny County",
    cap: 19,
    areas: [
      Area { id: 1, name: "Center", value: 1_000_000 },
      Area { id: 2, name: "West", value: 1_000_000, own_cap: 9 },
      Area { id: 3, name: "Marsh", value: 1_000_000, own_cap: 0 },
    ],
    districts: [district(1, "Parks", :park, 10, 2, [1]), district(2, "Fire", :fire, 21, 1, [1, 2])],
  }
}

// Each area is worth $1 billion, so a district needs a mill for each $1 million that it asks of
// one. The areas' ids count from 1.
pub fn round_county(caps: [(Str, Cap)], districts: [District]) -> County {
  areas = List.filled_by(caps.size, at => Area {
    id: at + 1,
    name: caps[at].0,
    value: 1_000_000_000,
    own_cap: caps[at].1,
  })

  County { name: "Round County", cap: 10_000, areas, districts }
}

// A and B are both 1.000 over. A's cut takes all that Parks has, and B's then lowers Fire by as
// much.
pub fn tied_county() -> County {
  round_county(
    [("A", 5_000), ("B", 4_000)],
    [
      district(1, "Fire", :fire, 10_000_000, 1, [1, 2]),
      district(2, "Parks", :park, 1_000_000, 2, [1]),
    ],
  )
}

// The example, with Lake Parks protected at 0.500.
pub fn protected_example() -> County {
  var county = examples.alder_county()
  county.districts[8].protected_rate = 500
  county
}

// Town is 2.000 over. School asks for less than its protected rate, and the cut doesn't reach it.
pub fn sharing_county() -> County {
  round_county(
    [("Town", 6_000)],
    [
      district(1, "School", :school, 4_000_000, 1, [1], protected_rate: 5_000),
      district(2, "Parks", :park, 2_000_000, 2, [1], protected_rate: 1_000),
      district(3, "Library", :library, 2_000_000, 2, [1]),
    ],
  )
}

// Town is 3.000 over, and only 2.250 there is unprotected.
pub fn squeezed_county() -> County {
  round_county(
    [("Town", 5_000)],
    [
      district(1, "School", :school, 5_000_000, 1, [1], protected_rate: 4_000),
      district(2, "Fire", :fire, 2_000_000, 2, [1], protected_rate: 1_500),
      district(3, "Parks", :park, 1_000_000, 3, [1], protected_rate: 250),
    ],
  )
}

// East's cut takes Parks below its protected rate. West's then does that to School, which leaves
// East 0.500 of room.
pub fn east_and_west() -> County {
  round_county(
    [("East", 7_000), ("West", 4_500)],
    [
      district(1, "School", :school, 10_000_000, 1, [1, 2], protected_rate: 5_000),
      district(2, "Fire", :fire, 3_000_000, 2, [1], protected_rate: 1_500),
      district(3, "Parks", :park, 1_000_000, 3, [1], protected_rate: 800),
    ],
  )
}

// North's cut takes all of Parks and Library. West's then lowers School by 3.000, to 4.000.
pub fn three_areas() -> County {
  round_county(
    [("North", 6_000), ("South", 4_500), ("West", 4_000)],
    [
      district(1, "School", :school, 21_000_000, 1, [1, 2, 3]),
      district(2, "Parks", :park, 3_000_000, 2, [1]),
      district(3, "Library", :library, 6_000_000, 2, [1, 2]),
    ],
  )
}

// One area with room to spare, and three rates that have nothing to do but round.
pub fn uncut_county() -> County {
  round_county(
    [("Town", 10_000)],
    [
      district(1, "School", :school, 4_123_000, 1, [1]),
      district(2, "Fire", :fire, 2_000_400, 1, [1]),
      district(3, "Cemetery", :other, 4_000, 1, [1]),
    ],
  )
}

// East's cut leaves Parks 5.000 less than East's cap. West's then lowers School to 4.500.
pub fn school_and_parks(east_cap: Cap) -> County {
  round_county(
    [("East", east_cap), ("West", 4_500)],
    [
      district(1, "School", :school, 10_000_000, 1, [1, 2]),
      district(2, "Parks", :park, 3_000_000, 2, [1]),
    ],
  )
}

// The cuts leave School 0.998, and B 0.002 of room. With bill rounding, School rounds up into that
// room, unless giving back has handed it to Parks.
pub fn contested_county() -> County {
  round_county(
    [("A", 5_990), ("B", 4_989)],
    [
      district(1, "School", :school, 2_000_000, 2, [1, 2]),
      district(2, "Fire", :fire, 5_000_000, 2, [1]),
      district(3, "Parks", :park, 4_000_000, 3, [2]),
    ],
  )
}

pub fn billed(county: County) -> County { County { ..county, rounds_rates: true } }

pub fn giving(county: County) -> County { County { ..county, gives_back: true } }

// A generated county, with numbers so small that overlaps, ties and exhausted districts are common.
pub data Sketch { areas: [AreaSketch; 4], districts: [DistrictSketch; 6], cap: u8 }
pub data AreaSketch { wealth: Few, own_cap: u8? }
pub data DistrictSketch { request: u8, priority: Few, covers: [Bool; 4], protected_rate: u8? }
pub type Few = Int where 1 <= it <= 3

pub fn Sketch.county(self) -> County {
  var county = County { name: "Sketch", cap: @cap, areas: [], districts: [] }
  for id, area in @areas {
    own_cap = area.own_cap.map(cap => Cap(cap))
    county.areas.push(Area { id, name: "Area {id}", value: area.wealth * 700_001, own_cap })
  }

  for id, one in @districts {
    area_ids = [0, 1, 2, 3].filter(at => one.covers[at])
    request = Int(one.request) * 5
    protected_rate = EnteredRate(one.protected_rate else 0)
    county.districts.push(
      district(
        id,
        "District {id}",
        :other,
        request,
        one.priority,
        area_ids,
        protected_rate: protected_rate,
      )
    )
  }

  county
}

// As many areas and districts as a county may have. Each district covers a run of areas.
pub fn largest_county() -> County {
  areas = List.filled_by(max_areas, id => Area {
    id,
    name: "Area {id}",
    value: (id % 7 + 1) * 50_000_000,
  })

  districts = List.filled_by(max_districts, id => {
    covered = List.filled_by(12, n => (2 * id + n) % max_areas)
    district(id, "District {id}", Kind.all[id % 6], 4_000_000 + id * 30_011, id % 5 + 1, covered)
  })

  County { name: "Largest County", cap: 10_000, areas, districts }
}

// Every district covers every area, and the one cut halves them all, from 1.000 to 0.500.
pub fn dense_county(area_count: Size, district_count: Size) -> County {
  areas = List.filled_by(area_count, id => Area { id, name: "Area {id}", value: 1_000_000 })
  everywhere = areas.map(area => area.id)
  districts = List.filled_by(
    district_count,
    id => district(id, "District {id}", :fire, area_count * 1_000, 1, everywhere),
  )
  County { name: "Dense County", cap: district_count * 500, areas, districts }
}
