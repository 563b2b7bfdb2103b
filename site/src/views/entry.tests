import test_tabs { BrowserTab, css, open_blank_tab, open_tab }
import ../choices { Choices }
import ../field { Field }
import ../samples { farm_of, four_fields }
import ./steps { link_to, open_saved, saved_choices, saved_fields, store_choices }

with test_tabs

const boxes = ["Field name", "Hectares", "Grain price, €/t", "Extra seed cost, €/ha"]

// Each way that the page can turn to another farm while the focus stays in a box.
type Turn = to_own | to_linked | between_links | replaced | replaced_unheard

// Leaves the tab on another farm than `farm`, ready to turn to it.
fn prepare(tab: BrowserTab, turn: Turn, farm: Choices) {
  store_choices(tab, if turn == :to_own { farm } else { four_fields() })
  match turn {
    :to_own => {
      tab.visit(link_to(four_fields()))
      tab.click("Back to mine")
      tab.back()
    }
    :to_linked => {
      tab.visit(link_to(farm))
      tab.click("Back to mine")
    }
    :between_links => {
      tab.visit(link_to(farm))
      tab.visit("{link_to(farm)}#copy")
      tab.click("Clay")
    }
    :replaced | :replaced_unheard => tab.visit("/")
  }

  tab.click("Sowing plan")
}

fn take_turn(tab: BrowserTab, turn: Turn, farm: Choices) {
  match turn {
    :to_own => tab.forward()
    :to_linked | :between_links => tab.back()
    :replaced | :replaced_unheard => {
      // This is what "Save it as mine" writes in another tab.
      store_choices(tab, farm.with_ids_from(7), is_heard: turn == :replaced)
    }
  }
}

test "whenever the page turns to another farm, each box has its value, and nothing typed counts" {
  set_time_limit(300s)
  turn = each(Turn.all)
  var farm = four_fields()
  farm.rain = 700
  var values: List<Text> = ["Home", "20", "200", "40"]
  if each(false, true) {
    farm.change_field(0, :name("Far"))
    farm.change_field(0, :area(35))
    (farm.terms.grain_price, farm.terms.seed_cost) = (250, 60)
    values = ["Far", "35", "250", "60"]
  }

  tab = open_saved(four_fields())
  for box in boxes {
    prepare(tab, turn, farm)
    expect tab.count(css("input:not([type])")) == boxes.size
    tab.type(box, "300")
    take_turn(tab, turn, farm)
    (saved, address) = (tab.stored(:local, "choices"), tab.address())
    if turn != :replaced_unheard { expect boxes.map(it => tab.value(it)) == values }

    tab.press("enter")
    tab.click("Sowing plan")
    expect tab.stored(:local, "choices") == saved and tab.address() == address
    expect boxes.map(it => tab.value(it)) == values and tab.is_visible("700 mm")
  }
}

test "half-typed text outlasts a change that another tab makes to the same farm" {
  tab = open_saved(four_fields())
  tab.click("Sowing plan")
  tab.type("Grain price, €/t", "300")
  var newer = four_fields()
  newer.remove_field(0)
  store_choices(tab, newer, is_heard: each(true, false))
  tab.press("enter")
  newer.terms.grain_price = 300
  expect saved_choices(tab) == newer
}

test "a box on a linked farm keeps the focus after Enter" {
  tab = open_saved(four_fields())
  tab.visit(link_to(four_fields()))
  tab.type("Hectares", "300")
  tab.press("enter")
  expect tab.is_focused("Hectares") and tab.value("Hectares") == "300"
}

test "an entry goes to the field that it was typed for, when a click or a tap chooses another" {
  tab = open_blank_tab()
  tab.add_touch_screen()
  tab.visit("/")
  store_choices(tab, four_fields())
  tab.type("Hectares", "77")
  if each(true, false) { tab.tap("Heath") } else { tab.click("Heath") }
  expect saved_fields(tab)[..2] == ["Home 77 loam Oct 15", "Heath 25 sand Nov 5"]
  expect tab.value("Hectares") == "25"
}

test "half-typed text never reaches the next field, when another tab removes its own" {
  tab = open_saved(four_fields())
  tab.click("Add a field")
  tab.type("Hectares", "77")
  store_choices(tab, four_fields())
  tab.press("enter")
  tab.click("Finalists")
  expect tab.value("Hectares") == "20" and saved_fields(tab)[0] == "Home 20 loam Oct 15"
}

// The family's own farm is saved, and the tab shows a link to one whose only field is also 20 ha.
fn open_far_farm() -> BrowserTab {
  tab = open_tab("/")
  tab.click("Sowing plan")
  tab.click("3")
  var far = farm_of([Field { id: 0, name: "Far", area: 20, soil: :clay, sown: 35 }])
  far.rain = 700
  tab.visit(link_to(far))
  tab
}

test "an area that's typed for a linked farm doesn't reach one's own by Forward" {
  tab = open_far_farm()
  tab.click("Back to mine")
  tab.back()
  tab.type("Hectares", "300")
  tab.forward()
  tab.click("Sowing plan")
  expect tab.value("Hectares") == "20"
  tab.reload()
  expect saved_fields(tab) == ["Home 20 loam Oct 15"]
}

test "a price that's typed for one's own farm doesn't reach a linked one by Back" {
  tab = open_far_farm()
  link = tab.address()
  tab.click("Sowing plan")
  tab.click("Back to mine")
  tab.type("Grain price, €/t", "300")
  tab.back()
  tab.click("Ranking")
  tab.click("Sowing plan")
  expect tab.value("Grain price, €/t") == "200" and tab.address() == link
}
