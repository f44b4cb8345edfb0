import test_tabs { BrowserTab, css, open_tab, role }
import ./browsing { column, final_rates, open_county, open_editor }
import ./fixtures { small_county }

with test_tabs

// The tab hears of this as it would of a change that was made in another.
fn save_elsewhere(tab: BrowserTab, county: County) {
  tab.store(:unsent, "county", county_file.write_county(county))
}

// A test can't kill its browser. Of a slot's areas, only `:unsent` outlasts that.
test "a change is saved where a killed browser doesn't lose it" {
  set_time_limit(120s)
  tab = open_editor(small_county())
  tab.click("Raise the cap by 0.250")
  raised = County { ..small_county(), cap: 10_250 }
  expect tab.stored(:unsent, "county") == county_file.write_county(raised)
}

test "a county that an earlier version of the page kept is carried on from" {
  set_time_limit(120s)
  text = county_file.write_county(small_county())
  tab = open_tab("/")
  tab.store(:local, "county", text)
  tab.reload()
  tab.click("Districts and rules")
  tab.click("Raise the cap by 0.250")
  tab.reload()
  tab.click("Districts and rules")
  expect tab.texts(css("h1, .dial b")) == ["Small County", "10.250"]
  expect tab.stored(:local, "county") == text
}

test "saved work that has blank or repeated names is kept, with those names numbered" {
  tab = open_tab("/")
  sound = county_file.write_county(small_county())
  flawed = sound.replace("Small County", "").replace("South", "North").replace("Fire", " ")
  tab.store(each(:local, :unsent), "county", flawed)
  tab.reload()
  expect tab.count(css(".alert")) == 0 and tab.texts(css("h1")) == ["County"]
  expect tab.texts(css(".caption strong")) == ["North", "Middle", "North 2"]
  expect tab.is_visible("District 2")
  expect final_rates(tab) == ["6.000", "0.667", "2.500", "0.000"]
}

test "saved work that can't be read is owned up to" {
  tab = open_tab("/")
  unsound = county_file.write_county(small_county()).replace(`"id":13`, `"id":12`)
  tab.store(each(:local, :unsent), "county", each("damaged", unsound))
  tab.reload()
  expect tab.has_text(css(".alert"), "couldn't be read")
}

test "saved work that can't be read is set aside before a change takes its place" {
  set_time_limit(120s)
  unsound = county_file.write_county(small_county()).replace(`"id":13`, `"id":12`)
  text = each("damaged", unsound)
  tab = open_tab("/")
  tab.store(:unsent, "county", text)
  tab.reload()
  tab.click("New")
  expect tab.stored(:unsent, "county.unread") == text
}

test "an earlier version's county isn't passed off as a later one that can't be read" {
  tab = open_tab("/")
  tab.store(:local, "county", county_file.write_county(small_county()))
  tab.store(:unsent, "county", "damaged")
  tab.reload()
  expect tab.texts(css("h1")) == ["Alder County"] and tab.has_text(css(".alert"), "be read")
}

test "a district's form doesn't put back a request that another tab has changed" {
  set_time_limit(120s)
  first = open_editor(small_county())
  first.click("Edit Fire")
  first.type("Name", "Rescue")
  second = open_tab("/")
  second.click("Districts and rules")
  second.click("Edit Fire")
  second.type("Requested revenue", "1.2m")
  second.click("Save")
  first.click("Save")
  expect column(second, ".districts", "Request")[2] == "$1,200,000"
  expect first.has_text(role(:alert), "has changed") and first.value("Name") == "Rescue"
  first.click("Delete")
  expect second.is_visible("Edit Fire")
}

test "the county's form doesn't put back a cap that another tab has changed" {
  set_time_limit(120s)
  tab = open_editor(small_county())
  tab.click("Name and cap")
  tab.type("Name", "Renamed County")
  save_elsewhere(tab, County { ..small_county(), cap: 10_250 })
  tab.click("Save")
  expect tab.texts(css(".dial b")) == ["10.250"] and tab.has_text(role(:alert), "has changed")
}

test "an area's form leaves alone the area that has its id in a county that another tab opened" {
  set_time_limit(120s)
  tab = open_editor(small_county())
  tab.click("Edit North")
  var other = County { ..small_county(), name: "Other County" }
  other.areas[0].name = "Seaside"
  save_elsewhere(tab, other)
  tab.click(each("Save", "Delete"))
  expect column(tab, ".areas", "Area") == ["Seaside", "Middle", "South"]
  expect tab.has_text(role(:alert), "has changed")
}

test "agreeing to replace one county doesn't replace another that was opened meanwhile" {
  tab = open_county(small_county())
  tab.click("Example")
  save_elsewhere(tab, County { ..small_county(), name: "Other County" })
  tab.click("Replace")
  expect tab.texts(css("h1")) == ["Other County"] and tab.is_visible("Replace Other County?")
  tab.click("Replace")
  expect tab.texts(css("h1")) == ["Alder County"]
}
