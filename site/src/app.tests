import test_tabs { css, open_tab }
import ./browsing { final_rates, open_county, open_editor }
import ./fixtures { small_county }

with test_tabs

test "Undo brings back a deleted area, with its place in each district" {
  tab = open_editor(small_county())
  tab.click("Edit Middle")
  tab.click("Delete")
  tab.click("Undo")
  expect final_rates(tab) == ["6.000", "0.667", "2.500", "0.000"]
  expect tab.is_disabled("Undo")
  tab.click("Redo")
  tab.reload()
  expect tab.texts(css(".caption strong")) == ["North", "South"]
}

test "saving a form untouched leaves nothing to undo" {
  tab = open_editor(small_county())
  tab.click("Edit Fire")
  tab.click("Save")
  expect tab.is_disabled("Undo")
}

test "a change in one tab is kept by another's open form, and isn't that tab's to undo" {
  first = open_editor(small_county())
  first.click("Raise the cap by 0.250")
  first.click("Edit South")
  first.type("Name", "Downtown")
  second = open_tab("/")
  second.click("Districts and rules")
  second.click("Raise the cap by 0.250")
  first.click("Save")
  expect second.is_visible("Edit Downtown")
  first.click("Undo")
  expect first.texts(css(".dial b")) == ["10.500"] and first.is_disabled("Undo")
}

test "the arrow keys step through the cuts, and stop at the ends" {
  tab = open_county(small_county())
  tab.click("Next cut")
  for _ in 0..3 { tab.press("right") }
  expect tab.is_visible("Cut 2 of 2")
  tab.press("left")
  expect tab.is_visible("Cut 1 of 2")
}

test "an arrow that moves between the screens doesn't step too" {
  tab = open_editor(small_county())
  tab.press("right")
  expect tab.is_visible("Requests become rates")
}

test "Undo by its key stops the playing, and starts the cuts over" {
  tab = open_editor(small_county())
  tab.click("Lower the cap by 0.250")
  tab.click("Cut by cut")
  tab.click("Play")
  tab.press("ctrl+z")
  expect tab.is_visible("Requests become rates") and tab.is_visible("Play")
  expect tab.texts(css(".caption small"))[1] == "cap 10.000"
}
