// The figures in the page tests were worked out separately, from a list of all the plots.
import test_tabs { css, in_row, open_tab }
import ./field { Field, FieldName }
import ./samples { farm_of, four_fields }
import ./sites { Site, Soil }
import ./views/steps { compare_leaders, open_saved }

with test_tabs

test "the first visit ranks the varieties for an example farm" {
  tab = open_tab("/")
  expect tab.texts(css(".ranked .name"))[..3] == ["Goldspur", "Fieldfare", "Drover"]
  expect tab.texts(css(".ranked .spread"))[..3] == ["+0.54", "+0.43", "+0.28"]
  expect tab.texts(css(".ranked .traits"))[0] == "80 cm · Late · Rust 4 · Septoria 6 · Fusarium 5"
  expect tab.texts(css(".unranked .name")) == ["Nightjar"]
  expect tab.texts(in_row("Nightjar", css(".no-rank"))) == ["None"]
}

test "sorting by another column leaves each variety its rank" {
  tab = open_tab("/")
  tab.click(css(".ranked th button", text: "Variety"))
  expect tab.texts(css(".ranked .name"))[0] == "Amberley"
  expect tab.texts(in_row("Goldspur", css(".rank"))) == ["1"]
}

test "the farm is remembered, and another tab follows it" {
  (tab, other) = (open_tab("/"), open_tab("/"))
  tab.click("Sand")
  other.type("Sowing time", "55")
  tab.reload()
  expect tab.attribute("Sand", "aria-pressed") == "true"
  expect tab.is_visible("Nov 14")
  expect other.texts(css("td .name")) == tab.texts(css("td .name"))
}

test "saved choices that can't be read give way to the example, and the page says so" {
  tab = open_tab("/")
  expect not tab.is_visible(css(".notice"))
  tab.store(:local, "choices", `{"current":"barley"}`)
  tab.reload()
  expect tab.is_visible("Ranked against Bellwether")
  expect tab.has_text(css(".notice"), "Your saved farm couldn't be read")
  tab.click("Clay")
  expect not tab.is_visible(css(".notice"))
}

test "every tab fits a phone, a tablet and a laptop" {
  set_time_limit(120s)
  tab = open_tab("/")
  compare_leaders(tab)
  for width in [340, 390, 700, 820, 1024, 1140, 1200, 1280] {
    tab.resize(width, 800)
    for section in ["Finalists (3)", "Sowing plan", "Why averages mislead", "Ranking"] {
      tab.click(section)
      expect not tab.overflows_horizontally(css("html"))
    }

    expect not tab.overflows_horizontally(css(".standings"))
  }
}

test "random use never breaks the page" {
  set_time_limit(120s)
  open_tab("/").run_random_steps(80)
}

test "random use never breaks a plan for several fields" {
  set_time_limit(240s)
  tab = open_saved(four_fields())
  tab.click("Sowing plan")
  tab.run_random_steps(80)
}

test "eight of the largest fields, with the widest names, fit a phone, a tablet and a laptop" {
  set_time_limit(240s)
  tab = open_saved(farm_of(List.filled_by(8, id => Field {
    id,
    name: FieldName("{"W".repeat(23)}{id}"),
    area: 500,
    soil: Soil.all[id % 4],
    sown: 25,
  })))

  compare_leaders(tab)
  for width in [340, 390, 730, 970, 1200] {
    tab.resize(width, 800)
    for section in ["Finalists (3)", "Why averages mislead", "Ranking", "Sowing plan"] {
      tab.click(section)
      expect not tab.overflows_horizontally(css("html"))
    }

    for part in ["aside", "[role=tablist]", ".terms", ".sowings"] {
      expect not tab.overflows_horizontally(css(part))
    }
  }

  tab.resize(340, 800)
  expect tab.bounding_boxes(css(".fields button"))
    .all(box => box.width >= 44.0 and box.height >= 44.0)
  expect tab.bounding_box(css(".fields")).height < 150.0
}

test "the page describes the current wheat, and states its rules" {
  tab = open_tab("/")
  tab.type("The wheat you grow now", "Quern")
  expect tab.texts(css(".current-traits")) == ["108 cm · Late · Rust 7 · Septoria 7 · Fusarium 8"]
  expect tab.has_text(css(".method"), "a gap of up to 0.10 is a tie")
  expect tab.has_text(css(".method"), "A rank takes 5 shared trials")
}

// Nightjar's two trials gained 0.45 and 0.97. The strip has zero at 90, and 1.50 t/ha is 85 more.
test "a strip has a dot at each trial's gain, and a mark at their average" {
  tab = open_tab("/")
  expect tab.count(css(".unranked .dot.win")) == 2
  expect tab.count(css(`.unranked .dot[cx="115.5"]`)) == 1
  expect tab.count(css(`.unranked .dot[cx^="144.9"]`)) == 1
  expect tab.count(css(`.unranked .average[x1^="130.2"]`)) == 1
}

test "each column sorts by its own figure" {
  tab = open_tab("/")
  (column, lowest): (Str, List<Text>) = each(
    ("Average gain, t/ha", ["Quern", "Redshank"]),
    ("Won–tied–lost", ["Quern", "Redshank"]),
    ("Trials", ["Thistledown", "Sunspire"]),
    ("Driest years", ["Brackwater", "Redshank"]),
  )
  tab.click(css(".ranked th button", text: column))
  expect tab.texts(css(".ranked .name"))[..2] == lowest
}

test "records sort by wins less losses, as a share of the trials, in either direction" {
  tab = open_tab("/")
  worst_first: List<Text> = [
    "0–2–20", "3–1–13", "1–1–4", "2–5–8", "4–7–13", "8–3–17", "4–11–10", "6–8–11", "6–4–5", "4–2–3",
    "11–3–7", "12–3–6", "12–7–4", "14–6–3", "16–3–1", "9–1–0",
  ]
  for order in [worst_first, worst_first.reversed()] {
    tab.click(css(".ranked th button", text: "Won–tied–lost"))
    expect tab.texts(css(".ranked .tally")) == order
  }
}

test "a bar is divided as the wins, ties and losses are" {
  tab = open_tab("/")
  widths = tab.bounding_boxes(in_row("Drover", css(".bar i"))).map(box => box.width)
  expect widths.map(width => (23.0 * width / widths.sum()).round()) == [14.0, 6.0, 3.0]
}

test "a tab that hasn't yet heard of a new sowing time doesn't undo it" {
  tab = open_tab("/")
  tab.store(:local, "choices", `{"farm":{"soil":"loam","rain":600,"sown":55}}`, is_heard: false)
  tab.click("Sand")
  tab.reload()
  expect tab.attribute("Sand", "aria-pressed") == "true" and tab.value("Sowing time") == "55"
}

// A chart's dots are let off because its table has a row for each, which model.tests reads back.
test "every tip can be focused, or is also written where the keyboard can get to it" {
  set_time_limit(120s)
  tab = open_tab("/")
  tab.click("Make Drover a finalist")
  for section in ["Why averages mislead", "Finalists (1)", "Sowing plan", "Ranking"] {
    tab.click(section)
    expect tab.count(css(`[data-tip]:not(button, [tabindex="0"], .wheel, .plot circle)`)) == 0
  }

  tab.press_in(css(".atlas summary"), "enter")
  for site in Site.all {
    tip = tab.attribute(css(`.wheel[data-tip^="` + "{site.label}," + `"]`), "data-tip")
    expect tip is some(text) and tab.is_visible(text)
  }
}
