import test_tabs { BrowserTab, css, role }
import text_search
import unicode
import ./browsing { column, open_editor }
import ./county { Cap }
import ./examples
import ./fixtures { round_county, small_county }
import ./names

with test_tabs

const pick_or_clear = "Pick the area, or clear the text."

test "a district isn't saved until an area that's been typed is picked" {
  tab = open_editor(examples.alder_county())
  tab.click("Edit City Fire")
  tab.type("Areas it covers", "Fairview")
  tab.click("Save")
  expect tab.texts(css("#hint-areas[role=alert]")) == [pick_or_clear]
  expect tab.value("Areas it covers") == "Fairview" and tab.is_focused("Areas it covers")
  expect tab.is_disabled("Undo") and column(tab, ".districts", "Requested mills")[2] == "2.213"
  tab.click("Areas it covers")
  tab.click(role(:option, "Fairview"))
  tab.click("Save")
  expect tab.texts(css(".covers"))[2] == "Harbor, Old Town, Millbrook, Fairview"
  expect column(tab, ".districts", "Requested mills")[2] == "1.870"
    and column(tab, ".districts", "Final mills")[2] == "1.654"
}

test "Enter after a misspelled area saves nothing, but spaces don't count as a name" {
  tab = open_editor(examples.alder_county())
  tab.click("Add a district")
  tab.type("Name", "Clinic")
  tab.type("Requested revenue", "1m")
  tab.type("Areas it covers", "Harbor")
  tab.click(role(:option, "Harbor"))
  tab.type("Areas it covers", "Fairveiw")
  tab.press("enter")
  expect tab.texts(css("#hint-areas[role=alert]")) == [pick_or_clear]
  expect tab.count(css(".covers")) == 9
  tab.type("Areas it covers", "  ")
  tab.click("Save")
  expect column(tab, ".districts", "District")[9..] == ["Clinic Harbor"]
  expect column(tab, ".districts", "Requested mills")[9] == "1.219"
}

test "Cancel and Delete take no notice of an area that's typed but not picked" {
  (button, districts_left) = each(("Cancel", 4), ("Delete", 3))
  tab = open_editor(small_county())
  tab.click("Edit Fire")
  tab.type("Areas it covers", "South")
  tab.click(button)
  expect tab.count(role(:dialog)) == 0 and tab.count(css(".covers")) == districts_left
}

// The areas in the open list. `role(:option)` would find those of the selects too.
fn offered(tab: BrowserTab) -> List<Text> { tab.texts(css("[role=option]")) }

// What someone can do to a form's areas before they save it.
type AreaStep =
  | type_whole_name
  | type_part_of_name
  | type_misspelling
  | paste_name
  | type_spaces
  | clear
  | pick_first
  | remove_north
  | cover_all
  | leave_field

fn take_step(tab: BrowserTab, step: AreaStep) {
  field = "Areas it covers"
  match step {
    :type_whole_name => tab.type(field, "South")
    :type_part_of_name => tab.type(field, "th")
    :type_misspelling => tab.type(field, "Suoth")
    :paste_name => tab.paste(field, "North")
    :type_spaces => tab.type(field, " \u{a0}")
    :clear => tab.type(field, "")
    :pick_first => {
      tab.click(field)
      if offered(tab).first() is some(name) { tab.click(role(:option, name)) }
    }
    :remove_north => if tab.texts(css(".chip")).has("North ×") { tab.click("Remove: North") }
    :cover_all => tab.click("Cover every area")
    :leave_field => tab.focus("Name")
  }
}

test "however its areas were entered, a form is either saved as it shows or left as it is" (
  steps: [AreaStep; 4],
) {
  set_time_limit(300s)
  tab = open_editor(small_county())
  tab.click("Edit Fire")
  for step in steps { take_step(tab, step) }
  (typed, chosen) = (tab.value("Areas it covers"), tab.texts(css(".chip")))
  tab.press_in("Name", "enter")
  if names.is_blank(typed) and not chosen.is_empty() {
    expect tab.count(role(:dialog)) == 0
    tab.click("Edit Fire")
  } else {
    expect tab.count(css("#hint-areas[role=alert]")) == 1
    expect tab.value("Areas it covers") == typed and tab.is_disabled("Undo")
  }

  expect tab.texts(css(".chip")) == chosen
}

// Opens the form of Fire, which covers only Town, in a county that has these areas before that.
fn open_fire(others: [Text]) -> BrowserTab {
  caps = others.map(name => (name[..], Cap(10_000))) + [("Town", 10_000)]
  var county = round_county(caps, [examples.district(1, "Fire", :fire, 3_000_000, 1, [caps.size])])
  county.areas[1].value = 2_000_000_000
  tab = open_editor(county)
  tab.click("Edit Fire")
  tab
}

test "Enter picks Hill when that's typed, though North Hill was entered first" {
  tab = open_fire(["North Hill", "Hill"])
  tab.type("Areas it covers", "Hil")
  expect offered(tab) == ["North Hill", "Hill"]
  tab.type("Areas it covers", "hill")
  expect offered(tab) == ["Hill", "North Hill"]
  tab.press("enter")
  tab.click("Save")
  expect tab.texts(css(".covers")) == ["Hill, Town"]
    and column(tab, ".districts", "Final mills") == ["1.000"]
}

test "any area can be picked by its name and Enter, however the name is typed" {
  set_time_limit(300s)
  others: List<Text> = ["North Hill", "Hillside", "Hill", "Peña", "Pena", "Großdorf", "Dorf"]
  tab = open_fire(others)

  // A save that's refused leaves the name in the field, but closes the list.
  tries_to_save_first = each(false, true)
  for name in others {
    for typed in [unicode.upper(name), " {name}\u{a0}", unicode.nfd(name)] {
      tab.type("Areas it covers", typed)
      rest = others.filter(other => other != name and text_search.contains(other, typed))
      expect offered(tab) == [name] + rest
      if tries_to_save_first { tab.click("Save") }
      tab.press("enter")
      expect tab.texts(css(".chip")) == ["{name} ×", "Town ×"]
      expect tab.value("Areas it covers") == "" and tab.is_focused("Areas it covers")
      tab.click("Remove: {name}")
    }
  }
}

test "an arrow still leads past the area that was named, and one that's chosen isn't offered" {
  tab = open_fire(["North Hill", "Hill"])
  tab.type("Areas it covers", "Hill")
  tab.press("down")
  tab.press("enter")
  expect tab.texts(css(".chip")) == ["North Hill ×", "Town ×"]
  tab.type("Areas it covers", "Town")
  expect offered(tab).is_empty()
  tab.press("enter")
  expect tab.texts(css("#hint-areas[role=alert]")) == [pick_or_clear]
}
