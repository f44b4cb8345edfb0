// Rounds the rates to the hundredths of a mill that a tax bill shows.
import ./county { Area, County }

// A hundredth of a mill, in units.
pub const hundredth = 10

// What keeps a district from having a hundredth more.
pub type Obstacle = request | cap(Area)

// Every rate goes down first, so the room that this frees is there for those that go up.
pub fn rounded(county: County, requested: [Int], rates: [Int]) -> List<Int> {
  var billed = rates.map(rate => rate - rate % hundredth)
  turns = List.filled_by(rates.size, at => Size(at)).sorted_by(at => turn_of(county, rates, at))
  for at in turns {
    if rates[at] % hundredth < hundredth / 2 { continue }
    if obstacle(county, requested, billed, at) is none { billed[at] += hundredth }
  }

  billed
}

// Where there isn't room for all to go up, the lowest of these goes first.
fn turn_of(county: County, rates: [Int], at: Size) -> (Int, Int, Int, Int) {
  district = county.districts[at]
  remainder = rates[at] % hundredth
  pass = if rates[at] - remainder < district.protected_rate { 1 } else { 2 }
  (pass, district.priority, -remainder, -Int(at))
}

pub fn obstacle(county: County, requested: [Int], rates: [Int], at: Size) -> Obstacle? {
  if rates[at] + hundredth > requested[at] { return :request }
  for area in county.areas {
    if county.districts[at].covers(area) and county.excess(area, rates) + hundredth > 0 {
      return :cap(area)
    }
  }

  none
}
