import test_tabs { BrowserTab, css }
import ./browsing { column, number_in, open_results, total }
import ./county { Cap }
import ./examples
import ./fixtures { billed, contested_county, protected_example, round_county, school_and_parks }

with test_tabs

const how_to_give_back = "To do that, turn on “Give back unused room” in Districts and rules."

fn offer(tab: BrowserTab) -> List<Text> { tab.texts(css(".offer")) }

fn turn_on_giving_back(tab: BrowserTab) {
  tab.click("Districts and rules")
  tab.click("Give back unused room")
  tab.click("Final rates")
}

test "with giving back off, the dollars that it would give back are told, if there are any" {
  (county, notes) = each((examples.alder_county(), 1), (protected_example(), 0))
  tab = open_results(county)
  expect tab.texts(css(".offer strong"))
    == List.filled(notes, Text("$765,000 could be given back."))
}

test "the example's offer says how much more would be levied, but only with bill rounding on" {
  tab = open_results(examples.alder_county())
  expect offer(tab) == ["$765,000 could be given back. {how_to_give_back}"]
  tab.click("Districts and rules")
  tab.click("Round rates for the tax bill")
  tab.click("Final rates")
  expect total(tab, "Levied") == "$38,144,800"
  expect offer(tab) == [
    "$765,000 could be given back. After bill rounding, the county would levy $775,200 more. "
      + how_to_give_back,
  ]
}

test "with bill rounding on, an offer that would cost money says so, and whose rate would fall" {
  tab = open_results(billed(contested_county()))
  expect total(tab, "Levied") == "$10,970,000"
  expect offer(tab) == [
    "$2,000 could be given back. After bill rounding, the county would levy $10,000 less. "
      + "School would fall from 1.000 to 0.990. {how_to_give_back}",
  ]
  turn_on_giving_back(tab)
  expect column(tab, ".rates", "Final mills") == ["0.990", "4.990", "3.990"]
  expect total(tab, "Levied") == "$10,960,000" and offer(tab).is_empty()
}

test "an offer that bill rounding would cancel says that the county would levy the same" {
  var county = billed(school_and_parks(6_662))
  county.areas[1].own_cap = 4_998
  tab = open_results(county)
  expect total(tab, "Levied") == "$11,640,000"
  expect offer(tab) == [
    "$2,000 could be given back. After bill rounding, the county would levy the same. "
      + how_to_give_back,
  ]
  turn_on_giving_back(tab)
  expect total(tab, "Levied") == "$11,640,000"
}

// Two copies of the contested county, side by side. The second has these caps.
fn twin_county(c_cap: Cap, d_cap: Cap) -> County {
  districts = contested_county().districts + [
    examples.district(4, "College", :school, 2_000_000, 2, [3, 4]),
    examples.district(5, "Clinic", :hospital, 5_000_000, 2, [3]),
    examples.district(6, "Trails", :park, 4_000_000, 3, [4]),
  ]
  round_county([("A", 5_990), ("B", 4_989), ("C", c_cap), ("D", d_cap)], districts)
}

test "whatever the offer says is what the page shows once giving back is turned on" {
  set_time_limit(300s)
  county = twin_county(each(5_990, 5_880, 6_000), each(4_989, 4_984, 4_996))
  rounds_rates = each(true, false)
  tab = open_results(County { ..county, rounds_rates })
  (said, rates, levy) =
    (offer(tab), column(tab, ".rates", "Final mills"), number_in(total(tab, "Levied")))
  turn_on_giving_back(tab)
  (given, gain) = (total(tab, "Given back"), number_in(total(tab, "Levied")) - levy)

  var happened = "{given} could be given back. "
  if rounds_rates {
    change = if gain > 0 { "{dollars(gain)} more" } else { "{dollars(-gain)} less" }
    happened.add(
      "After bill rounding, the county would levy {if gain == 0 { "the same" } else { change }}. "
    )
  } else {
    expect gain == number_in(given)
  }

  for at, rate in column(tab, ".rates", "Final mills") {
    if number_in(rate) < number_in(rates[at]) {
      happened.add("{county.districts[at].name} would fall from {rates[at]} to {rate}. ")
    }
  }

  expect said == [happened + how_to_give_back]
}

test "the offer follows the county when Undo and Redo take away a district that it names" {
  tab = open_results(billed(twin_county(5_990, 4_989)))
  whole = offer(tab)
  tab.click("Districts and rules")
  tab.click("Edit School")
  tab.click("Delete")
  tab.click("Final rates")
  shorter = [
    "$2,000 could be given back. After bill rounding, the county would levy $10,000 less. "
      + "College would fall from 1.000 to 0.990. {how_to_give_back}",
  ]
  expect offer(tab) == shorter
  tab.click("Undo")
  expect offer(tab) == whole
  tab.click("Redo")
  expect offer(tab) == shorter
}
