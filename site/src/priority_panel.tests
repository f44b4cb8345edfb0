import test_tabs { css }
import ./browsing { final_rates, open_editor }
import ./fixtures { small_county }

with test_tabs

test "a district that's dragged to the bottom is cut first" {
  tab = open_editor(small_county())
  tab.resize(1400, 1000)
  tab.drag(css(".rung .kind-fire"), css("[aria-label='Priority 4']"))
  expect tab.texts(css(".rung > b")) == ["1", "2", "3", "4", "5"]
  expect final_rates(tab) == ["6.000", "2.000", "1.000", "1.000"]
  expect tab.texts(css("#explanation h2")) == ["Fire"]
}

test "a drag that's given up changes nothing" {
  tab = open_editor(small_county())
  tab.resize(1400, 1000)
  tab.point_at(css(".rung .kind-fire"), 2.0, 2.0)
  tab.pointer_down()
  tab.point_at(css("[aria-label='Priority 4']"), 20.0, 10.0)
  tab.press("escape")
  tab.pointer_up()
  expect final_rates(tab) == ["6.000", "0.667", "2.500", "0.000"]
}
