// A district has the same color everywhere. Its kind gives the hue, and districts of one kind take
// turns among a few shades.
import ./county { County, District }

const shade_count = 3

pub fn color_class(county: County, district: District) -> HtmlName {
  same_kind =
    county.districts.filter_map(it => if it.kind == district.kind { some(it.id) } else { none })
  "kind-{district.kind.name} shade-{(same_kind.find(district.id) else 0) % shade_count}"
}

pub view Swatch(county: County, district: District) {
  <span class="swatch {color_class(county, district)}"></span>
}
