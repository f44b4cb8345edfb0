import test_tabs { css, role }
import ./browsing { column, final_rates, open_editor }
import ./examples
import ./fixtures { sharing_county, small_county }

with test_tabs

test "a new district has to cover an area, and then takes part in the cuts" {
  tab = open_editor(small_county())
  tab.click("Add a district")
  tab.type("Name", "Clinic")
  tab.type("Requested revenue", "1.5m")
  tab.type("Kind", "Hospital")
  tab.type("Priority (1 is cut last)", "4")
  tab.click("Save")
  expect tab.texts(role(:alert)) == ["Choose at least one area."]
  tab.type("Areas it covers", "sou")
  tab.click(role(:option, "South"))
  tab.click("Save")
  expect tab.count(css(".districts .kind-hospital")) == 1

  // It asks for 5 mills in South, which had room for 2.
  expect final_rates(tab) == ["6.000", "0.667", "2.500", "0.000", "2.000"]
}

test "a wider territory lowers the rate that a request needs" {
  tab = open_editor(small_county())
  tab.click("Edit Fire")
  tab.click("Cover every area")
  tab.click("Save")
  expect column(tab, ".districts", "Requested mills") == ["6.000", "2.000", "1.500", "1.000"]
}

test "a protected rate is kept by its form, can be cleared, and comes back with Undo" {
  tab = open_editor(sharing_county())
  tab.click("Edit Library")
  expect tab.value("Protected rate") == ""
  tab.type("Protected rate", "1")
  tab.click("Save")
  expect column(tab, ".districts", "Final mills") == ["4.000", "1.000", "1.000"]
  tab.click("Edit Library")
  expect tab.value("Protected rate") == "1.000"
  tab.type("Protected rate", "")
  tab.click("Save")
  expect column(tab, ".districts", "Final mills") == ["4.000", "1.333", "0.667"]
  tab.click("Undo")
  tab.reload()
  expect final_rates(tab) == ["4.000", "1.000", "1.000"]
}

test "deleting a district after the last cut starts the shorter schedule from its beginning" {
  tab = open_editor(small_county())
  tab.click("Cut by cut")
  tab.click("2. North")
  tab.click("Districts and rules")
  tab.click("Edit Parks")
  tab.click("Delete")
  tab.click("Cut by cut")
  expect tab.texts(css(".timeline button")) == ["Requests", "1. North"]
  expect tab.is_visible("Requests become rates")
}

test "two districts can't share a name" {
  tab = open_editor(small_county())
  tab.click("Edit Fire")
  tab.type("Name", "PARKS")
  tab.click("Save")
  expect tab.texts(role(:alert)) == ["That name is already in use."]
}

test "a protected rate is refused if a cap would be" {
  tab = open_editor(sharing_county())
  tab.click("Edit Parks")
  for typed in ["-1", "0.0005", "1000.001"] {
    tab.type("Protected rate", typed)
    tab.click("Save")
    expect tab.texts(role(:alert)) == ["Enter 0 to 1000 mills, with up to three decimals."]
    expect tab.is_focused("Protected rate")
  }

  tab.click("Cancel")
  expect tab.is_disabled("Undo")
}

test "a form's problems are pointed out one at a time, from the top" {
  set_time_limit(120s)
  tab = open_editor(examples.alder_county())
  tab.click("Edit City Fire")
  mistakes = [
    ("Name", "", "Enter a name.", "City Fire"),
    ("Requested revenue", "lots", "Enter whole dollars, from $0 to $50,000,000,000.", "5.8m"),
    ("Areas it covers", "Fair", "Pick the area, or clear the text.", ""),
    ("Protected rate", "x", "Enter 0 to 1000 mills, with up to three decimals.", ""),
  ]
  for (field, wrong, _, _) in mistakes { tab.type(field, wrong) }
  for (field, _, message, mended) in mistakes {
    tab.click("Save")
    expect tab.texts(role(:alert)) == [message] and tab.is_focused(field)
    tab.type(field, mended)
  }

  tab.click("Save")
  expect tab.count(role(:dialog)) == 0
}
