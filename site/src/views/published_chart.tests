import test_tabs { css, open_tab, wait }

with test_tabs

test "the published table is listed, with the years that each variety saw" {
  tab = open_tab("/")
  tab.click("Why averages mislead")
  expect tab.texts(css(".lesson")) == [
    "Sunspire comes first with 8.93 t/ha. It was on trial in 4 of the 12 years, and in none of the 3 driest.",
  ]
  expect tab.texts(css(".listing .label"))[..3] == ["1 Sunspire", "2 Nightjar", "3 Fieldfare"]
  expect tab.texts(css(".listing .average")) == [
    "8.93", "8.77", "8.57", "8.40", "8.35", "8.34", "8.31", "8.24", "8.22", "8.21", "8.21", "8.21",
    "8.17", "8.15", "8.14", "7.84", "7.76", "7.71",
  ]
  expect tab.count(css(".favorite .cell i")) == 4 and tab.count(css(".favorite .dry i")) == 0
  expect tab.count(css(".leader .cell i")) == 5 and tab.count(css(".leader .dry i")) == 1
  expect tab.count(css(`.harvest.dry[data-tip="2018: 6.95 t/ha, with 69% of the usual rain"]`)) == 1
}

// Rows are 26 pixels high, so the middle of the first is at 13, and of the eighth at 195.
test "a line runs from a variety's published place to its rank" {
  tab = open_tab("/")
  tab.click("Why averages mislead")
  expect tab.texts(css("g.favorite")) == ["8 Sunspire"]
  expect tab.attribute(css(".favorite line"), "y1") == "13"
  expect tab.attribute(css(".favorite line"), "y2") == "195"
  expect tab.count(css(".slopes line")) == 16

  tab.type("The wheat you grow now", "Sunspire")
  expect tab.count(css("g.favorite")) == 0
}

test "a phone shows each variety's rank beside its published average" {
  tab = open_tab("/")
  tab.resize(390, 800)
  tab.click("Why averages mislead")
  ranks = css(".listing .narrow-only")
  expect tab.texts(ranks)[..3] == ["8", "–", "2"]
  tab.type("The wheat you grow now", "Sunspire")
  expect tab.texts(ranks)[0] == "yours"
}

test "the keyboard can find out a year's harvest and rain" {
  tab = open_tab("/")
  tab.click("Why averages mislead")
  for _ in 0..5 { tab.press("tab") }
  wait(1s)
  expect tab.is_visible("2018: 6.95 t/ha, with 69% of the usual rain")
}
