import test_tabs { css }
import ../samples { four_fields }
import ./steps { choose, compare_leaders, open_saved }

with test_tabs

test "with several fields, each part of the page says which it's about" {
  tab = open_saved(four_fields())
  choose(tab, "Brook")
  expect tab.texts(css(".atlas h2"))[0].starts_with("Brook resembles ")
  expect tab.texts(css(".eyebrow"))[0].lower_ascii() == "on fields like brook"
  expect tab.is_visible("Ranked against Bellwether on Brook")
  expect tab.texts(css(".ranked .name"))[0] == "Marlpit"

  compare_leaders(tab)
  expect tab.has_text(css(".legend"), "Gains on Brook") and tab.is_visible("Head to head on Brook")
  expect tab.texts(css("[data-variety=marlpit] .figures dd"))[0] == "+0.67"
  tab.click("See Marlpit's trials")
  expect tab.is_visible("Marlpit beside Bellwether on Brook")
  tab.click("Close dialog")
  tab.click("Why averages mislead")
  expect tab.has_text(css(".key"), "Your ranks are those on Brook.")
}
