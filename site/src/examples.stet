// Made-up counties to start from.
import ./county { Area, County, District, EnteredRate, Kind, Priority, Request }

pub fn district(
  id: Int,
  name: Str,
  kind: Kind,
  request: Request,
  priority: Priority,
  area_ids: [Int],
  protected_rate: EnteredRate = 0,
) -> District {
  District { id, name, kind, request, priority, area_ids: Set.of(area_ids), protected_rate }
}

// Seven areas start over the cap, but four cuts are enough. The second of them climbs a priority.
pub fn alder_county() -> County {
  County {
    name: "Alder County",
    cap: 10_000,
    areas: [
      Area { id: 1, name: "Harbor", value: 820_000_000 },
      Area { id: 2, name: "Old Town", value: 1_240_000_000, own_cap: 8_000 },
      Area { id: 3, name: "Millbrook", value: 560_000_000 },
      Area { id: 4, name: "Lakeside", value: 690_000_000 },
      Area { id: 5, name: "Fairview", value: 480_000_000 },
      Area { id: 6, name: "Cedar Flat", value: 310_000_000 },
      Area { id: 7, name: "Orchards", value: 240_000_000 },
      Area { id: 8, name: "Pinecrest", value: 160_000_000 },
    ],
    districts: [
      district(1, "Bayview Schools", :school, 17_500_000, 1, [1, 2, 3, 4]),
      district(2, "Upland Schools", :school, 7_300_000, 1, [5, 6, 7, 8]),
      district(3, "City Fire", :fire, 5_800_000, 2, [1, 2, 3]),
      district(4, "Valley Fire", :fire, 3_700_000, 2, [4, 5, 6]),
      district(5, "Ridge Fire", :fire, 1_150_000, 2, [7, 8]),
      district(6, "Rural Library", :library, 2_100_000, 3, [3, 4, 5, 6, 7]),
      district(7, "Hill Hospital", :hospital, 750_000, 3, [6, 7, 8]),
      district(8, "Shore Parks", :park, 5_900_000, 4, [1, 2, 3]),
      district(9, "Lake Parks", :park, 3_100_000, 4, [3, 4, 5, 6]),
    ],
  }
}

pub fn blank() -> County {
  County { name: "New County", cap: 10_000, areas: [], districts: [] }
}
