// Steps that several page tests take.
import json
import test_tabs { BrowserTab, css, open_blank_tab, open_tab }
import ../choices { Choices }
import ../sites { Site, Soil }
import ../wording { sowing_date }

pub fn describe_farm(tab: BrowserTab, soil: Str, rain: Int, sown: Int, current: Str) {
  tab.click(soil)
  tab.type("Rain in a usual year", "{rain}")
  tab.type("Sowing time", "{sown}")
  tab.type("The wheat you grow now", current)
}

pub fn open_farm(soil: Str, rain: Int, sown: Int, current: Str) -> BrowserTab {
  tab = open_tab("/")
  describe_farm(tab, soil, rain, sown, current)
  tab
}

// Saves the choices as another tab would.
pub fn store_choices(tab: BrowserTab, choices: Choices, is_heard: Bool = true) {
  tab.store(:local, "choices", json.encode(choices), is_heard: is_heard)
}

pub fn open_saved(choices: Choices) -> BrowserTab {
  tab = open_tab("/")
  store_choices(tab, choices)
  tab
}

pub fn open_on_phone(saved: Choices? = none, height: Int = 800) -> BrowserTab {
  tab = open_blank_tab()
  tab.add_touch_screen()
  tab.resize(390, height)
  if saved is some(choices) { store_choices(tab, choices) }
  tab.visit("/")
  tab
}

// The tests don't borrow the page's own `link_to`, so they'd notice if old links stopped opening.
pub fn link_with(farm_json: Str) -> Href { "/?farm={farm_json}" }

pub fn link_to(choices: Choices) -> Href { link_with(json.encode(choices)) }

// Presses the button, and returns the link's path and query.
pub fn copy_link(tab: BrowserTab) -> Text {
  tab.click("Copy a link to this farm")
  link = tab.copied() else panic("nothing was copied")
  "/?{link.cut('?').1 else panic("the link has no query")}"
}

// The plan's worth, and then the wheats to order.
pub fn plan_of(tab: BrowserTab) -> List<Text> {
  tab.click("Sowing plan")
  tab.texts(css(".totals h2, .orders li"))
}

pub const four_fields_plan: List<Text> = [
  "This plan is worth €7,260",
  "Order 75 ha of Drover",
  "Order 40 ha of Marlpit",
]

pub fn choose(tab: BrowserTab, field: Str) { tab.click(css(".fields button", text: field)) }

pub fn saved_choices(tab: BrowserTab) -> Choices {
  json.decode<Choices>(tab.stored(:local, "choices") else panic("nothing is saved"))
}

pub fn saved_fields(tab: BrowserTab) -> List<Text> {
  saved_choices(tab).fields.map(it => "{it.name} {it.area} {it.soil.name} {sowing_date(it.sown)}")
}

pub fn enter(tab: BrowserTab, label: Str, text: Str) {
  tab.type(label, text)
  tab.press("enter")
}

pub fn click_at(tab: BrowserTab, target: Str, x: F64, y: F64) {
  tab.point_at(target, x, y)
  tab.pointer_down()
  tab.pointer_up()
}

// Clicks the map's bare ground, this far across a soil's band. Its middle is at 700 mm.
pub fn click_ground(tab: BrowserTab, soil: Soil, across: F64 = 0.5) {
  ground = css(".soil-{soil.name} .ground")
  click_at(tab, ground, across * tab.bounding_box(ground).width, 2.0)
}

pub fn compare_leaders(tab: BrowserTab) {
  tab.click("Finalists")
  tab.click("Compare the leaders")
}

pub fn wheel_of(site: Site) -> Text { css(`.wheel[data-tip^="` + "{site.label}," + `"]`) }
