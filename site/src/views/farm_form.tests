import random
import test_tabs { BrowserTab, css, open_tab }
import ../choices { Choices }
import ../samples { four_fields }
import ../varieties { Variety }
import ../wording { joined }
import ./steps {
  compare_leaders, four_fields_plan, link_to, open_on_phone, plan_of, saved_choices, saved_fields,
  store_choices,
}

with test_tabs

const rain = "Rain in a usual year"
const sowing = "Sowing time"

fn page_top(tab: BrowserTab) -> F64 { tab.bounding_box(css(".masthead")).y }

test "a swipe up from a slider's track scrolls the page, and leaves the farm alone" {
  set_time_limit(120s)
  tab = open_on_phone(saved: four_fields())
  slider = each(rain, sowing)
  (x, top) = (300.0 - tab.bounding_box(slider).x, page_top(tab))
  tab.finger_down(slider, x, 12.0)
  tab.finger_move(slider, x, -188.0)
  tab.finger_up()
  expect page_top(tab) < top - 100.0
  for _ in 0..2 {
    expect tab.value(rain) == "600" and saved_fields(tab)[0] == "Home 20 loam Oct 15"
    expect plan_of(tab) == four_fields_plan
    tab.reload()
  }
}

// The farm as it's saved, as it's in the address, and as the form shows it.
fn farm_in(tab: BrowserTab) -> List<Text> {
  [tab.stored(:local, "choices") else "", tab.address(), tab.value(rain), tab.value(sowing)]
    + tab.texts(css(".reading, .atlas h2"))
}

// Each is a target, and how far across it. The sliders' handles are at 0.31 and 0.42.
const landings: List<(Text, F64)> = [
  (rain, 0.02), (rain, 0.29), (rain, 0.33), (rain, 0.98),
  (sowing, 0.02), (sowing, 0.40), (sowing, 0.44), (sowing, 0.98),
  ("Hectares", 0.5), ("Clay", 0.5), ("The wheat you grow now", 0.5), ("Broad", 0.5),
  (css(".soil-clay .ground"), 0.01),
]

test "a swipe that scrolls never changes the farm, wherever it begins and however it slants" {
  set_time_limit(300s)
  tab = open_on_phone(saved: four_fields())
  if each(false, true) { tab.visit(link_to(four_fields())) }
  farm = farm_in(tab)
  for (target, across) in landings {
    x = across * tab.bounding_box(target).width
    for (right, down) in [(0.0, -120.0), (if across < 0.5 { 90.0 } else { -90.0 }, 100.0)] {
      tab.finger_down(target, x, 12.0)
      top = page_top(tab)
      expect farm_in(tab) == farm
      tab.finger_move(target, x + right, 12.0 + down)
      tab.finger_up()
      expect page_top(tab) != top and farm_in(tab) == farm
    }
  }
}

test "nor does a swipe with two fingers, or a touch that's interrupted" {
  set_time_limit(120s)
  tab = open_on_phone(saved: four_fields())
  (farm, other) = (farm_in(tab), "Clay")
  for is_scrolling in [false, true] {
    tab.finger_down(other, 5.0, 5.0)
    if is_scrolling { tab.finger_move(other, 5.0, -60.0) }
    tab.finger_down(rain, 270.0, 12.0, finger: 2)
    if not is_scrolling { tab.finger_move(rain, 270.0, -60.0, finger: 2) }
    tab.finger_up(2)
    tab.finger_up()
    expect farm_in(tab) == farm
  }

  tab.finger_down(rain, 270.0, 12.0)
  tab.cancel_touch()
  expect farm_in(tab) == farm
}

test "a sideways drag of the handle, or a tap on the track, sets the rain" {
  set_time_limit(120s)
  tab = open_on_phone(saved: four_fields())
  if each(true, false) {
    tab.finger_down(rain, 103.0, 12.0)
    tab.finger_move(rain, 271.0, 20.0)
    expect tab.is_visible("870 mm")
  } else {
    tab.finger_down(rain, 271.0, 12.0)
  }

  tab.finger_up()
  for _ in 0..2 {
    expect tab.value(rain) == "870"
      and plan_of(tab)
        == ["This plan is worth €8,740", "Order 40 ha of Marlpit", "Order 75 ha of Redshank"]
    tab.reload()
  }
}

test "a drag of the sowing time's handle to its end sets that, and leaves the rain alone" {
  set_time_limit(120s)
  tab = open_on_phone(saved: Choices())
  width = tab.bounding_box(sowing).width
  tab.finger_down(sowing, 0.42 * width, 12.0)
  tab.finger_move(sowing, width, 12.0)
  tab.finger_up()
  tab.reload()
  expect saved_fields(tab) == ["Home 20 loam Nov 19"] and tab.value(rain) == "600"
  expect tab.texts(css(".answer > *"))[..2] == ["Candlemas leads", "+0.80 t/ha over Bellwether"]
}

test "a key or the mouse sets a slider at once, even after a swipe on it" {
  set_time_limit(120s)
  tab = open_on_phone(saved: four_fields())
  tab.finger_down(rain, 271.0, 12.0)
  tab.finger_move(rain, 271.0, -100.0)
  tab.finger_up()
  tab.press_in(rain, "right")
  expect saved_choices(tab).rain == 610

  tab.point_at(rain, 271.0, 12.0)
  tab.pointer_down()
  expect saved_choices(tab).rain == 870
  tab.point_at(rain, 0.0, 80.0)
  expect saved_choices(tab).rain == 450
  tab.pointer_up()
}

const wheat = "The wheat you grow now"

fn open_leaders() -> BrowserTab {
  tab = open_tab("/")
  compare_leaders(tab)
  tab
}

fn press_in_list(tab: BrowserTab, keys: [Text]) {
  tab.focus(wheat)
  for key in keys { tab.press(key) }
}

fn finalists(tab: BrowserTab) -> List<Text> { tab.texts(css(".finalist h3")) }

test "finalists that the keyboard steps through in the list of wheats keep their places" {
  tab = open_leaders()
  (keys, ended_on): (List<Text>, Text) =
    each((List.filled(9, "down"), "marlpit"), (["d", "u", "n", "n", "o", "c", "k"], "dunnock"))
  press_in_list(tab, keys + ["tab"])
  expect finalists(tab) == ["Goldspur", "Fieldfare", "Drover"]
  tab.reload()
  tab.click("Finalists (3)")
  expect tab.value(wheat) == ended_on and finalists(tab) == ["Goldspur", "Fieldfare", "Drover"]
}

test "the finalist that the list is left on loses its place for good" {
  tab = open_leaders()
  press_in_list(tab, List.filled(7, "down") + ["tab"])
  expect tab.value(wheat) == "goldspur" and finalists(tab) == ["Fieldfare", "Drover"]
  tab.type(wheat, "Bellwether")
  expect finalists(tab) == ["Fieldfare", "Drover"]
}

test "after any keys in the list, only the wheat that it's left on has lost its place" {
  set_time_limit(300s)
  is_linked = each(false, true)
  var rng = random.new(if is_linked { 1 } else { 2 })
  keys: List<Text> = ["down", "down", "down", "down", "up", "up", "home", "c"]
  tab = open_tab("/")
  for _ in 0..10 {
    // The finalists are near the top of the list, so that the keys often reach them.
    var farm = Choices(), near = List.filled_by(5, i => Variety.all[i])
    rng.shuffle(edit near)
    for variety in near { farm.add_finalist(variety) }
    if is_linked { tab.visit(link_to(farm)) } else { store_choices(tab, farm) }

    press_in_list(tab, List.filled_by(1 + rng.below(8), _ => keys[rng.below(keys.size)]) + ["tab"])
    kept = farm.finalists.filter(it => it.name != tab.value(wheat))
    expect tab.texts(css(".tray b")) == [joined(kept.map(it => copy it.label))]
  }
}

test "a finalist that's picked on the way comes back without undoing what another tab has done" {
  set_time_limit(120s)
  (theirs, current, wanted): (List<Variety>, Variety, List<Variety>) = each(
    ([:drover], :fieldfare, [:fieldfare, :drover]),
    ([:goldspur, :quern], :fieldfare, [:goldspur, :fieldfare, :quern]),
    ([:goldspur, :drover, :quern], :fieldfare, [:goldspur, :drover, :quern]),
    ([:goldspur, :drover], :quern, [:goldspur, :drover]),
  )
  tab = open_leaders()
  press_in_list(tab, ["f"])
  var newer = Choices()
  newer.grow(current)
  for variety in theirs { newer.add_finalist(variety) }
  store_choices(tab, newer, is_heard: each(true, false))
  press_in_list(tab, ["home", "tab"])
  expect saved_choices(tab).current == :amberley and saved_choices(tab).finalists == wanted
}

test "a finalist that's displaced on one farm never joins another" {
  tab = open_leaders()
  var linked = Choices()
  linked.grow(:fieldfare)
  tab.visit(link_to(linked))
  tab.click("Back to mine")
  press_in_list(tab, ["f"])
  tab.back()
  press_in_list(tab, ["down", "tab"])
  expect tab.value(wheat) == "goldspur" and tab.is_visible("Finalists")
}
