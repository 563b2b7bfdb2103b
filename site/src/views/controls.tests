// What has to hold for every control that changes a part of the farm.
import json
import test_tabs { BrowserTab, open_tab }
import ../choices { Choices }
import ../conditions { Likeness }
import ../field { Field }
import ../needs { Needs }
import ../samples { farm_of }
import ../terms { Terms }
import ../varieties { Variety }
import ./steps {
  choose, click_ground, compare_leaders, copy_link, enter, open_farm, saved_choices, store_choices,
}

with test_tabs

// Add any new control here. Each is on the page once those before it have been used.
type Control =
  | leaders
  | finalist_cross
  | finalist_box
  | field_name
  | area
  | soil
  | sowing
  | add_field
  | remove_field
  | map
  | rain
  | wheat
  | likeness
  | rust
  | septoria
  | fusarium
  | height
  | ripening
  | broad_match
  | clear_filters
  | limit
  | grain_price
  | seed_cost
  | proven

fn operate(tab: BrowserTab, control: Control) {
  is_in_plan = control is :limit | :grain_price | :seed_cost | :proven
  tab.click(if is_in_plan { "Sowing plan" } else { "Ranking" })
  match control {
    :leaders => compare_leaders(tab)
    :finalist_cross => {
      tab.click("Compare finalists")
      tab.click("Remove Fieldfare")
    }
    :finalist_box => tab.click("Make Dunnock a finalist")
    :field_name => enter(tab, "Field name", "Orchard")
    :area => enter(tab, "Hectares", "33")
    :soil => tab.click("Clay loam")
    :sowing => tab.type("Sowing time", "5")
    :add_field => tab.click("Add a field")
    :remove_field => {
      choose(tab, "Field 2")
      tab.click("Remove Field 2")
      tab.click("Remove it")
    }
    :map => click_ground(tab, :sand)
    :rain => tab.type("Rain in a usual year", "500")
    :wheat => tab.type("The wheat you grow now", "Amberley")
    :likeness => tab.click("Close")
    :rust => tab.type("Yellow rust", "8 or better")
    :septoria => tab.type("Septoria", "7 or better")
    :fusarium => tab.type("Fusarium", "6 or better")
    :height => tab.type("Height", "Up to 85 cm")
    :ripening => tab.type("Ripening", "Mid")
    :broad_match => tab.click("Try a broad match")
    :clear_filters => tab.click("Clear filters")
    :limit => tab.click("1")
    :grain_price => enter(tab, "Grain price, €/t", "99")
    :seed_cost => enter(tab, "Extra seed cost, €/ha", "88")
    :proven => tab.click("Only wheats proven in a drought")
  }
}

// Makes the change that `operate` should, in a tab that began with the example farm. `new_id` is
// for a field that's added.
fn apply(control: Control, edit farm: Choices, new_id: Int) {
  match control {
    :leaders => for it in [Variety.goldspur, :fieldfare, :drover] { farm.add_finalist(it) }
    :finalist_cross => farm.drop_finalist(:fieldfare)
    :finalist_box => farm.add_finalist(:dunnock)
    :field_name => farm.change_field(0, :name("Orchard"))
    :area => farm.change_field(0, :area(33))
    :soil => farm.change_field(0, :soil(:clay_loam))
    :sowing => farm.change_field(0, :sown(5))
    :add_field => farm.add_field(0, new_id)
    :remove_field => farm.remove_field(1)
    :map => {
      farm.change_field(0, :soil(:sand))
      farm.rain = 700
    }
    :rain => farm.rain = 500
    :wheat => farm.grow(:amberley)
    :likeness => farm.likeness = :close
    :rust => farm.needs.rust = 8
    :septoria => farm.needs.septoria = 7
    :fusarium => farm.needs.fusarium = 6
    :height => farm.needs.tallest = 85
    :ripening => farm.needs.ripening = :mid
    :broad_match => farm.likeness = :broad
    :clear_filters => farm.needs = Needs {}
    :limit => farm.terms.limit = 1
    :grain_price => farm.terms.grain_price = 99
    :seed_cost => farm.terms.seed_cost = 88
    :proven => farm.terms.only_proven = true
  }
}

// The same farm, after another tab has changed every part of it.
fn changed_throughout(shown: Choices) -> Choices {
  var farm = farm_of([
    Field { id: 0, name: "Yard", area: 99, soil: :clay, sown: 55 },
    Field { id: 1, name: "Field 2", area: 7, soil: :loam, sown: 0 },
  ])
  farm.rain = 900
  farm.likeness = Likeness.all[(Int(shown.likeness) + 1) % 3]
  farm.needs = Needs { rust: 5, septoria: 5, fusarium: 5, tallest: 100, ripening: :late }
  farm.terms = Terms { limit: 3, grain_price: 300, seed_cost: 10, only_proven: true }
  farm.grow(:quern)
  for it in [Variety.marlpit, :fieldfare] { farm.add_finalist(it) }
  farm
}

test "each control changes its own part of the newest saved choices, and nothing else" {
  set_time_limit(300s)
  tab = open_tab("/")
  var shown = Choices()
  for control in Control.all {
    store_choices(tab, shown)
    var wanted = changed_throughout(shown)
    store_choices(tab, wanted, is_heard: false)

    operate(tab, control)
    apply(control, edit wanted, saved_choices(tab).fields.last()?.id else panic("there's a field"))
    expect tab.stored(:local, "choices") == json.encode(wanted)
    apply(control, edit shown, 1)
  }
}

// A link holds all of the choices, so it stands for them here.
test "whoever's farm it is, a reload after any change brings back the same choices" {
  set_time_limit(300s)
  (is_linked, is_full) = each((false, false), (true, false), (true, true))

  // Fieldfare is among the leaders on both farms, as `operate` needs.
  address = if is_linked { copy_link(open_farm("Sand", 650, 30, "Bellwether")) } else { "/" }
  tab = open_tab(address, browser: "friend")
  tab.set_storage_full(is_full)
  var made = copy_link(tab)
  for control in Control.all {
    earlier = copy made
    operate(tab, control)
    made = copy_link(tab)
    expect made != earlier
    tab.reload()
    expect copy_link(tab) == made
  }

  // Keeping a linked farm changes none of it, whether or not the browser saves it.
  if is_linked { tab.click("Save it as mine") }
  expect copy_link(tab) == made
  tab.reload()
  expect copy_link(tab) == made
}
