import random
import test_tabs { BrowserTab, css, open_tab }
import ../choices { Choices }
import ../varieties { Variety }
import ../wording { joined }
import ./steps { compare_leaders, link_to, saved_choices, store_choices }

with test_tabs

test "with one field, the form is under 600 pixels high" {
  tab = open_tab("/")
  tab.resize(1280, 800)
  expect tab.bounding_box(css(".farm")).height < 600.0
}

const wheat = "The wheat you grow now"

test "the form describes the current wheat" {
  tab = open_tab("/")
  tab.type(wheat, "Quern")
  expect tab.texts(css(".current-traits")) == ["108 cm · Late · Rust 7 · Septoria 7 · Fusarium 8"]
}

fn open_leaders() -> BrowserTab {
  tab = open_tab("/")
  compare_leaders(tab)
  tab
}

fn press_in_list(tab: BrowserTab, keys: [Text]) {
  tab.focus(wheat)
  for key in keys { tab.press(key) }
}

fn finalists(tab: BrowserTab) -> List<Text> { tab.texts(css(".finalist h3")) }

test "finalists that the keyboard steps through in the list of wheats keep their places" {
  tab = open_leaders()
  (keys, ended_on): (List<Text>, Text) =
    each((List.filled(9, "down"), "marlpit"), (["d", "u", "n", "n", "o", "c", "k"], "dunnock"))
  press_in_list(tab, keys + ["tab"])
  expect finalists(tab) == ["Goldspur", "Fieldfare", "Drover"]
  tab.reload()
  tab.click("Finalists (3)")
  expect tab.value(wheat) == ended_on and finalists(tab) == ["Goldspur", "Fieldfare", "Drover"]
}

test "the finalist that the list is left on loses its place for good" {
  tab = open_leaders()
  press_in_list(tab, List.filled(7, "down") + ["tab"])
  expect tab.value(wheat) == "goldspur" and finalists(tab) == ["Fieldfare", "Drover"]
  tab.type(wheat, "Bellwether")
  expect finalists(tab) == ["Fieldfare", "Drover"]
}

test "after any keys in the list, only the wheat that it's left on has lost its place" {
  set_time_limit(300s)
  is_linked = each(false, true)
  var rng = random.new(if is_linked { 1 } else { 2 })
  keys: List<Text> = ["down", "down", "down", "down", "up", "up", "home", "c"]
  tab = open_tab("/")
  for _ in 0..10 {
    // The finalists are near the top of the list, so that the keys often reach them.
    var farm = Choices(), near = List.filled_by(5, i => Variety.all[i])
    rng.shuffle(edit near)
    for variety in near { farm.add_finalist(variety) }
    if is_linked { tab.visit(link_to(farm)) } else { store_choices(tab, farm) }

    press_in_list(tab, List.filled_by(1 + rng.below(8), _ => keys[rng.below(keys.size)]) + ["tab"])
    kept = farm.finalists.filter(it => it.name != tab.value(wheat))
    expect tab.texts(css(".tray b")) == [joined(kept.map(it => copy it.label))]
  }
}

test "a finalist that's picked on the way comes back without undoing what another tab has done" {
  set_time_limit(120s)
  (theirs, current, wanted): (List<Variety>, Variety, List<Variety>) = each(
    ([:drover], :fieldfare, [:fieldfare, :drover]),
    ([:goldspur, :quern], :fieldfare, [:goldspur, :fieldfare, :quern]),
    ([:goldspur, :drover, :quern], :fieldfare, [:goldspur, :drover, :quern]),
    ([:goldspur, :drover], :quern, [:goldspur, :drover]),
  )
  tab = open_leaders()
  press_in_list(tab, ["f"])
  var newer = Choices()
  newer.grow(current)
  for variety in theirs { newer.add_finalist(variety) }
  store_choices(tab, newer, is_heard: each(true, false))
  press_in_list(tab, ["home", "tab"])
  expect saved_choices(tab).current == :amberley and saved_choices(tab).finalists == wanted
}

test "a finalist that's displaced on one farm never joins another" {
  tab = open_leaders()
  var linked = Choices()
  linked.grow(:fieldfare)
  tab.visit(link_to(linked))
  tab.click("Back to mine")
  press_in_list(tab, ["f"])
  tab.back()
  press_in_list(tab, ["down", "tab"])
  expect tab.value(wheat) == "goldspur" and tab.is_visible("Finalists")
}
