import json
import test_tabs { BrowserTab, css, open_tab, role, wait }
import ../conditions { Rainfall }
import ../samples { four_fields }
import ../sites { Site, Soil }
import ./steps {
  choose, click_at, click_ground, four_fields_plan, open_on_phone, open_saved, plan_of,
  saved_fields, store_choices, wheel_of,
}

with test_tabs

test "the map has a green slice for each trial that counts" {
  tab = open_tab("/")
  expect tab.is_visible("Your farm resembles 32 of 480 trials")
  expect tab.has_text(css(".atlas p"), "at 6 sites")
  expect tab.count(css(".soil-loam .counted")) == 32 and tab.count(css(".counted")) == 32
  expect tab.count(css(".window")) == 1

  tab.click("Broad")
  expect tab.count(css(".counted")) == 160
  expect tab.count(css(".window")) == 3
}

test "a site's tip names the years that count" {
  tab = open_tab("/")
  expect tab.attribute(css(`[data-tip^="Millfield"]`), "data-tip")
    == "Millfield, 675 mm. Counted in 2016, 2020, 2023, 2024 and 2025."
  expect tab.attribute(css(`[data-tip^="Whin Moor"]`), "data-tip")
    == "Whin Moor, 925 mm. None of its trials count."
}

test "a click on the ground moves the farm there, and keeps its sowing time" {
  tab = open_tab("/")
  for (fraction, rain) in [(0.5, "700"), (0.01, "450"), (0.99, "950")] {
    click_ground(tab, :clay, across: fraction)
    expect tab.value("Rain in a usual year") == rain
  }

  expect tab.attribute("Clay", "aria-pressed") == "true" and tab.value("Sowing time") == "25"
}

test "a click on the map's ground sets the chosen field's soil, and the whole farm's rain" {
  tab = open_saved(four_fields())
  choose(tab, "Heath")
  click_ground(tab, :clay_loam)

  var wanted = four_fields()
  wanted.change_field(1, :soil(:clay_loam))
  wanted.rain = 700
  expect tab.stored(:local, "choices") == json.encode(wanted)
}

fn middle(tab: BrowserTab, target: Str) -> F64 {
  box = tab.bounding_box(target)
  box.x + box.width / 2.0
}

test "the sites, the farm and its window all line up with the scale" {
  tab = open_tab("/")
  at_600 = middle(tab, css(".axis span", text: "600 mm"))
  pixels_per_mm = (middle(tab, css(".axis span", text: "700 mm")) - at_600) / 100.0
  expect (middle(tab, css(`[data-tip^="Millfield"]`)) - at_600 - 75.0 * pixels_per_mm).abs() < 1.0
  expect (middle(tab, css(".home")) - at_600).abs() < 1.0
  expect (middle(tab, css(".window")) - at_600).abs() < 1.0
  expect (tab.bounding_box(css(".window")).width - 250.0 * pixels_per_mm).abs() < 1.0
}

test "the keyboard can find out which of a site's years count" {
  tab = open_tab("/")
  tab.press_in(css(".atlas summary"), "enter")
  expect tab.is_visible("Millfield, 675 mm. Counted in 2016, 2020, 2023, 2024 and 2025.")
}

test "a click on a site shows its tip, and leaves the farm alone" {
  tab = open_tab("/")
  tab.click(css(`[data-tip^="Whin Moor"]`))
  wait(1s)
  expect tab.attribute("Loam", "aria-pressed") == "true"
  expect tab.value("Rain in a usual year") == "600" and tab.stored(:local, "choices") is none
  expect tab.texts(role(:tooltip)) == ["Whin Moor, 925 mm. None of its trials count."]
}

test "every site answers a click or a tap with its own tip, and nothing else" {
  set_time_limit(300s)
  is_phone = each(false, true)
  tab = if is_phone { open_on_phone(height: 1400) } else { open_tab("/") }

  // The list runs backward, so that no tip covers the next site.
  for site in reverse Site.all {
    if is_phone { tab.tap(wheel_of(site)) } else { tab.click(wheel_of(site)) }
    wait(500ms)
    expect tab.stored(:local, "choices") is none
    expect tab.texts(role(:tooltip)) == [tab.attribute(wheel_of(site), "data-tip") else ""]
  }
}

test "a site reaches to its rim, and the ground begins there" {
  tab = open_tab("/")
  sand = css(".band.soil-sand")
  (band, wheel) = (tab.bounding_box(sand), tab.bounding_box(wheel_of(:whin_moor)))
  (across, down, is_ground) =
    each((0.06, 0.5, false), (0.5, 0.94, false), (0.08, 0.08, true), (1.1, 0.5, true))
  click_at(
    tab,
    sand,
    wheel.x - band.x + across * wheel.width,
    wheel.y - band.y + down * wheel.height,
  )
  expect (tab.stored(:local, "choices") is not none) == is_ground
}

test "a press that slips off a site doesn't move the farm" {
  tab = open_tab("/")
  tab.hover(wheel_of(:whin_moor))
  tab.pointer_down()
  tab.point_at(css(".band.soil-sand"), tab.bounding_box(css(".band.soil-sand")).width - 5.0, 20.0)
  tab.pointer_up()
  expect tab.stored(:local, "choices") is none
}

test "a clicked site's tip goes at Escape, or when the mouse moves on" {
  tab = open_tab("/")
  tab.click(wheel_of(:whin_moor))
  tab.press("escape")
  expect tab.count(role(:tooltip)) == 0
  tab.click(wheel_of(:whin_moor))
  tab.hover(wheel_of(:gorse_hill))
  wait(1s)
  expect tab.texts(role(:tooltip)) == ["Gorse Hill, 470 mm. None of its trials count."]
}

test "a tap on a site's tip leaves the farm alone, and a tap elsewhere hides the tip" {
  tab = open_on_phone(height: 1400)
  tab.tap(wheel_of(:whin_moor))
  tab.tap(role(:tooltip))
  expect tab.count(role(:tooltip)) == 1 and tab.stored(:local, "choices") is none
  tab.tap(css(".atlas h2"))
  expect tab.count(role(:tooltip)) == 0
}

// Presses whatever is this many pixels from the middle of the house.
fn press_near_house(tab: BrowserTab, right: F64, down: F64, by_finger: Bool = false) {
  (atlas, house) = (tab.bounding_box(css(".atlas")), tab.bounding_box(css(".home")))
  x = house.x + house.width / 2.0 + right - atlas.x
  y = house.y + house.height / 2.0 + down - atlas.y
  if by_finger {
    tab.finger_down(css(".atlas"), x, y)
    tab.finger_up()
  } else {
    click_at(tab, css(".atlas"), x, y)
  }
}

test "a click on the farm's own house leaves it where it is" {
  tab = open_tab("/")
  press_near_house(tab, 0.0, 0.0)
  expect tab.stored(:local, "choices") is none and tab.is_visible("Goldspur leads")
}

// The house is 24 pixels across. These are its middle, and eight points just inside its rim.
const house_points = [
  (0.0, 0.0), (0.0, -10.5), (0.0, 10.5), (-10.5, 0.0), (10.5, 0.0),
  (-7.5, -7.5), (7.5, -7.5), (-7.5, 7.5), (7.5, 7.5),
]

fn open_brook(by_finger: Bool) -> BrowserTab {
  farm = four_fields()
  tab = if by_finger { open_on_phone(saved: farm, height: 1800) } else { open_saved(farm) }
  choose(tab, "Brook")
  tab
}

test "no click or tap on any part of the house changes the farm, wherever it stands" {
  set_time_limit(300s)
  by_finger = each(false, true)
  tab = open_brook(by_finger)
  for (soil, rain) in [(Soil.sand, 450), (:loam, 950), (:clay_loam, 730), (:clay, 600)] {
    var farm = four_fields()
    farm.change_field(2, :soil(soil))
    farm.rain = Rainfall(rain)
    store_choices(tab, farm)
    wait(1s)
    for (right, down) in house_points {
      press_near_house(tab, right, down, by_finger: by_finger)
      expect tab.stored(:local, "choices") == json.encode(farm)
    }
  }

  expect plan_of(tab) == four_fields_plan
}

test "the bare ground above the house still moves the farm" {
  set_time_limit(120s)
  by_finger = each(false, true)
  tab = open_brook(by_finger)
  wait(1s)
  press_near_house(tab, 0.0, -36.0, by_finger: by_finger)
  expect saved_fields(tab)[2] == "Brook 40 clay_loam Oct 25"
  expect tab.value("Rain in a usual year") == "600"
  expect plan_of(tab)[1..] == ["Order 25 ha of Drover", "Order 90 ha of Fieldfare"]
}
