// The figures in the page tests were worked out separately, from a list of all the plots.
import test_tabs { css, in_row, open_tab }

with test_tabs

test "the first visit ranks the varieties for an example farm" {
  tab = open_tab("/")
  expect tab.texts(css(".ranked .name"))[..3] == ["Goldspur", "Fieldfare", "Drover"]
  expect tab.texts(css(".ranked .spread"))[..3] == ["+0.54", "+0.43", "+0.28"]
  expect tab.texts(css(".ranked .traits"))[0] == "80 cm · Late · Rust 4 · Septoria 6 · Fusarium 5"
  expect tab.texts(css(".unranked .name")) == ["Nightjar"]
}

test "sorting by another column leaves each variety its rank" {
  tab = open_tab("/")
  tab.click(css(".ranked th button", text: "Variety"))
  expect tab.texts(css(".ranked .name"))[0] == "Amberley"
  expect tab.texts(in_row("Goldspur", css(".rank"))) == ["1"]
}

test "the farm is remembered, and another tab follows it" {
  (tab, other) = (open_tab("/"), open_tab("/"))
  tab.click("Sand")
  other.type("Sowing time", "55")
  tab.reload()
  expect tab.attribute("Sand", "aria-pressed") == "true"
  expect tab.is_visible("Nov 14")
  expect other.texts(css("td .name")) == tab.texts(css("td .name"))
}

test "saved choices that can't be read give way to the example" {
  tab = open_tab("/")
  tab.store(:local, "choices", `{"current":"barley"}`)
  tab.reload()
  expect tab.is_visible("Ranked against Bellwether")
}

test "every tab fits a phone, a tablet and a laptop" {
  set_time_limit(120s)
  tab = open_tab("/")
  tab.click("Finalists")
  tab.click("Compare the leaders")
  for width in [340, 390, 700, 820, 1024, 1140, 1200, 1280] {
    tab.resize(width, 800)
    for section in ["Finalists (3)", "Why averages mislead", "Ranking"] {
      tab.click(section)
      expect not tab.overflows_horizontally(css("html"))
    }

    expect not tab.overflows_horizontally(css(".standings"))
  }
}

test "random use never breaks the page" {
  set_time_limit(120s)
  open_tab("/").run_random_steps(80)
}
