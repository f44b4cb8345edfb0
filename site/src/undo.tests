import test_tabs { css, open_tab }
import ./browsing { final_rates, open_editor }
import ./examples
import ./fixtures { small_county }

with test_tabs

test "Undo brings back a deleted area, with its place in each district" {
  tab = open_editor(small_county())
  tab.click("Edit Middle")
  tab.click("Delete")
  tab.click("Undo")
  expect final_rates(tab) == ["6.000", "0.667", "2.500", "0.000"]
  expect tab.is_disabled("Undo")
  tab.click("Redo")
  tab.reload()
  expect tab.texts(css(".caption strong")) == ["North", "South"]
}

test "Undo and Redo have keys, and a new change leaves nothing to redo" {
  tab = open_editor(examples.alder_county())
  tab.click("Raise the cap by 0.250")
  tab.press("ctrl+z")
  expect tab.texts(css(".dial b")) == ["10.000"]
  tab.press("ctrl+shift+z")
  expect tab.texts(css(".dial b")) == ["10.250"]
  tab.press("ctrl+z")
  expect tab.is_enabled("Redo")
  tab.click("Lower the cap by 0.250")
  expect tab.texts(css(".dial b")) == ["9.750"] and tab.is_disabled("Redo")
}

test "Undo goes back 200 changes, and no further" {
  set_time_limit(300s)
  tab = open_editor(examples.alder_county())
  for _ in 0..201 { tab.click("Raise the cap by 0.250") }
  expect tab.texts(css(".dial b")) == ["60.250"]
  for _ in 0..200 { tab.click("Undo") }
  expect tab.texts(css(".dial b")) == ["10.250"] and tab.is_disabled("Undo")
}

test "saving a form untouched leaves nothing to undo" {
  tab = open_editor(small_county())
  tab.click("Edit Fire")
  tab.click("Save")
  expect tab.is_disabled("Undo")
}

test "a change in one tab is kept by another's open form, and isn't that tab's to undo" {
  set_time_limit(120s)
  first = open_editor(small_county())
  first.click("Raise the cap by 0.250")
  first.click("Edit South")
  first.type("Name", "Downtown")
  second = open_tab("/")
  second.click("Districts and rules")
  second.click("Raise the cap by 0.250")
  first.click("Save")
  expect second.is_visible("Edit Downtown")
  first.click("Undo")
  expect first.texts(css(".dial b")) == ["10.500"] and first.is_disabled("Undo")
}

test "Undo by its key stops the playing, and starts the cuts over" {
  tab = open_editor(small_county())
  tab.click("Lower the cap by 0.250")
  tab.click("Cut by cut")
  tab.click("Play")
  tab.press("ctrl+z")
  expect tab.is_visible("Requests become rates") and tab.is_visible("Play")
  expect tab.texts(css(".caption small"))[1] == "cap 10.000"
}

test "Undo turns giving back off under the screens that show what it gave back" {
  set_time_limit(120s)
  tab = open_editor(fixtures.tied_county())
  tab.click("Give back unused room")
  tab.click("Cut by cut")
  tab.click("Giving back")
  tab.press("ctrl+z")
  expect tab.texts(css(".timeline button")) == ["Requests", "1. A", "2. B"]
  tab.click("Redo")
  expect final_rates(tab) == ["4.000", "1.000"]
  tab.click("Parks")
  tab.click("Undo")
  expect final_rates(tab) == ["4.000", "0.000"] and tab.is_visible("Mills after cuts")
  expect tab.is_visible("$1,000,000 could be given back.")
}

test "Undo takes bill rounding out from under a table that's sorted by it" {
  set_time_limit(120s)
  tab = open_editor(fixtures.school_and_parks(6_664))
  tab.click("Round rates for the tax bill")
  tab.click("Final rates")
  tab.click(css(".rates th button", text: "Bill rounding"))
  expect final_rates(tab) == ["1.660", "4.500"]
  tab.click("Undo")
  expect final_rates(tab).sorted() == ["1.664", "4.500"]
  expect not tab.screen().lower_ascii().contains("bill rounding")
}
