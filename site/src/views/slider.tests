import test_tabs { BrowserTab, css }
import ../choices { Choices }
import ../samples { four_fields }
import ./steps { four_fields_plan, link_to, open_on_phone, plan_of, saved_choices, saved_fields }

with test_tabs

const rain = "Rain in a usual year"
const sowing = "Sowing time"

fn page_top(tab: BrowserTab) -> F64 { tab.bounding_box(css(".masthead")).y }

test "a swipe up from a slider's track scrolls the page, and leaves the farm alone" {
  set_time_limit(120s)
  tab = open_on_phone(saved: four_fields())
  slider = each(rain, sowing)
  (x, top) = (300.0 - tab.bounding_box(slider).x, page_top(tab))
  tab.finger_down(slider, x, 12.0)
  tab.finger_move(slider, x, -188.0)
  tab.finger_up()
  expect page_top(tab) < top - 100.0
  for _ in 0..2 {
    expect tab.value(rain) == "600" and saved_fields(tab)[0] == "Home 20 loam Oct 15"
    expect plan_of(tab) == four_fields_plan
    tab.reload()
  }
}

// The farm as it's saved, as it's in the address, and as the form shows it.
fn farm_in(tab: BrowserTab) -> List<Text> {
  [tab.stored(:local, "choices") else "", tab.address(), tab.value(rain), tab.value(sowing)]
    + tab.texts(css(".reading, .atlas h2"))
}

// Each is a target, and how far across it. The sliders' handles are at 0.31 and 0.42.
const landings: List<(Text, F64)> = [
  (rain, 0.02), (rain, 0.29), (rain, 0.33), (rain, 0.98),
  (sowing, 0.02), (sowing, 0.40), (sowing, 0.44), (sowing, 0.98),
  ("Hectares", 0.5), ("Clay", 0.5), ("The wheat you grow now", 0.5), ("Broad", 0.5),
  (css(".soil-clay .ground"), 0.01),
]

test "a swipe that scrolls never changes the farm, wherever it begins and however it slants" {
  set_time_limit(300s)
  tab = open_on_phone(saved: four_fields())
  if each(false, true) { tab.visit(link_to(four_fields())) }
  farm = farm_in(tab)
  for (target, across) in landings {
    x = across * tab.bounding_box(target).width
    for (right, down) in [(0.0, -120.0), (if across < 0.5 { 90.0 } else { -90.0 }, 100.0)] {
      tab.finger_down(target, x, 12.0)
      top = page_top(tab)
      expect farm_in(tab) == farm
      tab.finger_move(target, x + right, 12.0 + down)
      tab.finger_up()
      expect page_top(tab) != top and farm_in(tab) == farm
    }
  }
}

test "a swipe with two fingers, or a touch that's interrupted, never changes the farm" {
  set_time_limit(120s)
  tab = open_on_phone(saved: four_fields())
  (farm, other) = (farm_in(tab), "Clay")
  for is_scrolling in [false, true] {
    tab.finger_down(other, 5.0, 5.0)
    if is_scrolling { tab.finger_move(other, 5.0, -60.0) }
    tab.finger_down(rain, 270.0, 12.0, finger: 2)
    if not is_scrolling { tab.finger_move(rain, 270.0, -60.0, finger: 2) }
    tab.finger_up(2)
    tab.finger_up()
    expect farm_in(tab) == farm
  }

  tab.finger_down(rain, 270.0, 12.0)
  tab.cancel_touch()
  expect farm_in(tab) == farm
}

test "a sideways drag of the handle, or a tap on the track, sets the rain" {
  set_time_limit(120s)
  tab = open_on_phone(saved: four_fields())
  if each(true, false) {
    tab.finger_down(rain, 103.0, 12.0)
    tab.finger_move(rain, 271.0, 20.0)
    expect tab.is_visible("870 mm")
  } else {
    tab.finger_down(rain, 271.0, 12.0)
  }

  tab.finger_up()
  for _ in 0..2 {
    expect tab.value(rain) == "870"
      and plan_of(tab)
        == ["This plan is worth €8,740", "Order 40 ha of Marlpit", "Order 75 ha of Redshank"]
    tab.reload()
  }
}

test "a drag of the sowing time's handle to its end sets that, and leaves the rain alone" {
  set_time_limit(120s)
  tab = open_on_phone(saved: Choices())
  width = tab.bounding_box(sowing).width
  tab.finger_down(sowing, 0.42 * width, 12.0)
  tab.finger_move(sowing, width, 12.0)
  tab.finger_up()
  tab.reload()
  expect saved_fields(tab) == ["Home 20 loam Nov 19"] and tab.value(rain) == "600"
  expect tab.texts(css(".answer > *"))[..2] == ["Candlemas leads", "+0.80 t/ha over Bellwether"]
}

test "a key or the mouse sets a slider at once, even after a swipe on it" {
  set_time_limit(120s)
  tab = open_on_phone(saved: four_fields())
  tab.finger_down(rain, 271.0, 12.0)
  tab.finger_move(rain, 271.0, -100.0)
  tab.finger_up()
  tab.press_in(rain, "right")
  expect saved_choices(tab).rain == 610

  tab.point_at(rain, 271.0, 12.0)
  tab.pointer_down()
  expect saved_choices(tab).rain == 870
  tab.point_at(rain, 0.0, 80.0)
  expect saved_choices(tab).rain == 450
  tab.pointer_up()
}
