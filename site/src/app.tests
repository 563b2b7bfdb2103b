// Tests of the page as a whole. Those of one view are beside it.
//
// The figures in the page tests were worked out separately, from a list of all the plots.
import test_tabs { css, open_tab }
import ./field { Field, FieldName }
import ./samples { farm_of, four_fields }
import ./sites { Site, Soil }
import ./views/plan_steps { headline, sown }
import ./views/steps {
  choose, compare_leaders, enter, four_fields_plan, open_saved, plan_of, wheel_of,
}

with test_tabs

test "the example in README.md runs as shown" {
  set_time_limit(120s)
  tab = open_tab("/")
  for (name, area, soil, day, date) in [
    ("Heath", "25", "Sand", "46", "Nov 5"),
    ("Brook", "40", "Clay", "35", "Oct 25"),
    ("Church", "30", "Loam", "30", "Oct 20"),
  ] {
    tab.click("Add a field")
    enter(tab, "Field name", name)
    enter(tab, "Hectares", area)
    tab.click(soil)
    tab.type("Sowing time", day)
    expect tab.is_visible(date)
  }

  choose(tab, "Home")
  expect tab.is_visible("Home resembles 32 of 480 trials")
  expect tab.texts(css(".answer > *"))[..2] == ["Goldspur leads", "+0.54 t/ha over Bellwether"]
  expect tab.has_text(css(".answer"), "too few were in dry years")
  expect tab.has_text(css(".fallback"), "Fieldfare: +0.43 t/ha")

  compare_leaders(tab)
  expect tab.texts(css("[data-variety=goldspur] dt:has(.best)")).has("Average gain Best")
  expect tab.texts(css("[data-variety=drover] dt:has(.best)")) == ["Driest years Best"]
  expect tab.has_text(css("[data-variety=drover] .dry"), "+0.53")

  expect plan_of(tab) == four_fields_plan
  expect sown(tab) == "Drover €320 Drover €2,100 Marlpit €3,760 Drover €1,080"
  expect tab.texts(css(".sowings td:nth-child(4)")) == ["+0.28", "+0.62", "+0.67", "+0.38"]
  tab.click("3")
  expect headline(tab) == "This plan is worth €8,960"
  expect sown(tab) == "Goldspur €1,360 Drover €2,100 Marlpit €3,760 Goldspur €1,740"
}

test "every tab fits a phone, a tablet and a laptop" {
  set_time_limit(120s)
  tab = open_tab("/")
  compare_leaders(tab)
  for width in [340, 390, 700, 820, 1024, 1140, 1200, 1280] {
    tab.resize(width, 800)
    for section in ["Finalists (3)", "Sowing plan", "Why averages mislead", "Ranking"] {
      tab.click(section)
      expect not tab.overflows_horizontally(css("html"))
    }

    expect not tab.overflows_horizontally(css(".standings"))
  }
}

test "eight of the largest fields, with the widest names, fit a phone, a tablet and a laptop" {
  set_time_limit(240s)
  tab = open_saved(farm_of(List.filled_by(8, id => Field {
    id,
    name: FieldName("{"W".repeat(23)}{id}"),
    area: 500,
    soil: Soil.all[id % 4],
    sown: 25,
  })))

  compare_leaders(tab)
  for width in [340, 390, 730, 970, 1200] {
    tab.resize(width, 800)
    for section in ["Finalists (3)", "Why averages mislead", "Ranking", "Sowing plan"] {
      tab.click(section)
      expect not tab.overflows_horizontally(css("html"))
    }

    for part in ["aside", "[role=tablist]", ".terms", ".sowings"] {
      expect not tab.overflows_horizontally(css(part))
    }
  }

  tab.resize(340, 800)
  expect tab.bounding_boxes(css(".fields button"))
    .all(box => box.width >= 44.0 and box.height >= 44.0)
  expect tab.bounding_box(css(".fields")).height < 150.0
}

test "random use never breaks the page" {
  set_time_limit(120s)
  open_tab("/").run_random_steps(80)
}

test "random use never breaks a plan for several fields" {
  set_time_limit(240s)
  tab = open_saved(four_fields())
  tab.click("Sowing plan")
  tab.run_random_steps(80)
}

// A chart's dots are let off because its table has a row for each, which model/ reads back.
test "every tip can be focused, or is also written where the keyboard can get to it" {
  set_time_limit(120s)
  tab = open_tab("/")
  tab.click("Make Drover a finalist")
  for section in ["Why averages mislead", "Finalists (1)", "Sowing plan", "Ranking"] {
    tab.click(section)
    expect tab.count(css(`[data-tip]:not(button, [tabindex="0"], .wheel, .plot circle)`)) == 0
  }

  tab.press_in(css(".atlas summary"), "enter")
  for site in Site.all {
    tip = tab.attribute(wheel_of(site), "data-tip")
    expect tip is some(text) and tab.is_visible(text)
  }
}
