import test_tabs { css, open_tab, role }
import ./browsing { column, open_editor }
import ./fixtures { small_county }

with test_tabs

test "nudging the cap shows what it then costs" {
  tab = open_editor(small_county())
  expect tab.is_visible("Districts lose $1,116,500 in 2 cuts.")
  tab.double_click("Raise the cap by 0.250")
  expect tab.texts(css(".dial b")) == ["10.500"]

  // North now goes first, and its cut is enough for Middle too.
  expect tab.is_visible("Districts lose $450,000 in 1 cut.")
}

test "the county's name and cap are saved together or not at all" {
  tab = open_editor(small_county())
  tab.click("Name and cap")
  tab.type("Name", "Tiny County")
  tab.type("Cap", "0.1234")
  tab.click("Save")
  expect tab.count(role(:alert)) == 1 and tab.texts(css("h1")) == ["Small County"]
  tab.type("Cap", "0.1")
  tab.click("Save")
  expect tab.texts(css("h1, .dial b")) == ["Tiny County", "0.100"]
  expect tab.is_disabled("Lower the cap by 0.250")
}

test "giving back starts off, raises a rate when it's on, and is undone and saved like any change" {
  set_time_limit(120s)
  tab = open_tab("/")
  tab.click("Districts and rules")
  expect not tab.is_checked("Give back unused room")
  tab.click("Give back unused room")
  expect tab.texts(css(".note"))
    == ["Districts lose $9,108,640 in 4 cuts. They get $765,000 of it back."]
  expect column(tab, ".districts", "Final mills")[8] == "0.375"
  tab.click("Undo")
  expect not tab.is_checked("Give back unused room")
    and column(tab, ".districts", "Final mills")[8] == "0.000"
  tab.click("Redo")
  tab.click("Raise the cap by 0.250")
  tab.reload()
  tab.click("Districts and rules")
  expect tab.is_checked("Give back unused room")
}

test "bill rounding starts off, rounds a rate when it's on, and is undone and saved like any change" {
  set_time_limit(120s)
  tab = open_editor(fixtures.school_and_parks(6_667))
  expect not tab.is_checked("Round rates for the tax bill")
  tab.click("Round rates for the tax bill")
  expect column(tab, ".districts", "Final mills") == ["4.500", "1.670"]
  expect not tab.is_checked("Give back unused room")
  tab.click("Undo")
  expect not tab.is_checked("Round rates for the tax bill")
  expect column(tab, ".districts", "Final mills") == ["4.500", "1.667"]
  tab.click("Redo")
  expect column(tab, ".districts", "Final mills") == ["4.500", "1.670"]
  tab.reload()
  tab.click("Districts and rules")
  expect tab.is_checked("Round rates for the tax bill")
  expect column(tab, ".districts", "Final mills") == ["4.500", "1.670"]
}
