import json
import test_tabs { BrowserTab, css, open_tab }
import ./browsing { final_rates, open_county, total }
import ./fixtures { small_county }

with test_tabs

fn open_file(tab: BrowserTab, contents: [u8]) {
  tab.add_file("county.json", "application/json", contents)
  tab.type("Open", "county.json")
}

test "a county can be built from nothing" {
  set_time_limit(120s)
  tab = open_tab("/")
  tab.click("New")
  expect tab.is_disabled("Add a district")
  tab.click(each("Cut by cut", "Final rates"))
  tab.click("Enter areas and districts")
  tab.click("Add an area")
  tab.type("Name", "Town")
  tab.type("Total assessed value", "1m")
  tab.click("Save")
  tab.click("Add a district")
  tab.type("Name", "Schools")
  tab.type("Requested revenue", "12k")
  tab.click("Cover every area")
  tab.click("Save")
  tab.click("Cut by cut")
  tab.click("Next cut")
  expect tab.is_visible("Town sheds 2.000 mills")
  expect tab.is_visible("Nowhere. The districts that were trimmed cover no other area.")
}

test "someone's own county is only replaced if they agree" {
  tab = open_county(small_county())
  tab.click("Example")
  tab.click("Cancel")
  expect tab.texts(css("h1")) == ["Small County"]
  tab.click("Example")
  tab.click("Replace")
  expect tab.texts(css("h1")) == ["Alder County"]
}

test "a saved copy opens in another browser, with the same rates" {
  tab = open_county(small_county())
  tab.click("Save a copy")
  expect tab.downloads().map(file => file.name) == ["Small County.json"]
  other = open_tab("/", browser: "laptop")
  open_file(other, tab.downloads()[0].body)
  expect final_rates(other) == ["6.000", "0.667", "2.500", "0.000"]
}

test "a saved copy opens with its protected rates and with giving back on" {
  tab = open_county(fixtures.giving(fixtures.protected_example()))
  tab.click("Save a copy")
  other = open_tab("/", browser: "laptop")
  open_file(other, tab.downloads()[0].body)
  expect final_rates(other)[5..] == ["0.403", "0.463", "0.500", "0.500"]
  expect total(other, "Levied") == "$39,025,060"
  other.click("Districts and rules")
  expect other.is_checked("Give back unused room")
}

test "a saved copy opens in another browser with its rates still rounded" {
  tab = open_county(fixtures.billed(fixtures.school_and_parks(6_667)))
  tab.click("Save a copy")
  other = open_tab("/", browser: "laptop")
  open_file(other, tab.downloads()[0].body)
  expect final_rates(other) == ["4.500", "1.670"]
}

test "a file that isn't a sound county is refused, and changes nothing" {
  set_time_limit(120s)
  tab = open_tab("/")
  sound = json.encode(county_file.of(small_county()))
  (good, bad) = each(
    (`"areas"`, "areas"),
    (`"cap":10000`, `"cap":-1`),
    (`"id":13`, `"id":12`),
    (`"id":22`, `"id":21`),
    ("[12,13]", "[12,14]"),
    ("South", " "),
    ("Fire", "PARKS"),
  )
  open_file(tab, sound.replace(good, bad))
  expect tab.has_text(css(".toast"), "couldn't be opened as a county")
  expect tab.texts(css("h1")) == ["Alder County"]
}

test "a file with a misspelled field is refused, and doesn't open without that area's cap" {
  tab = open_tab("/")
  open_file(tab, json.encode(county_file.of(small_county())).replace("own_cap", "cap"))
  expect tab.texts(css("h1")) == ["Alder County"]
  expect tab.has_text(css(".toast"), "couldn't be opened as a county")
}

test "a file that isn't text is refused, and changes nothing" {
  tab = open_tab("/")
  open_file(tab, [255, 254, 123, 0])
  expect tab.is_visible("That file couldn't be opened as a county: it isn't text.")
  expect tab.texts(css("h1")) == ["Alder County"]
}
