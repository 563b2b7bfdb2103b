// Steps that several page tests take.
import json
import test_tabs { BrowserTab, css, open_blank_tab, open_tab }
import ../choices { Choices }
import ../wording { sowing_date }

pub fn open_farm(soil: Str, rain: Int, sown: Int, current: Str) -> BrowserTab {
  tab = open_tab("/")
  tab.click(soil)
  tab.type("Rain in a usual year", "{rain}")
  tab.type("Sowing time", "{sown}")
  tab.type("The wheat you grow now", current)
  tab
}

pub fn open_saved(choices: Choices) -> BrowserTab {
  tab = open_tab("/")
  tab.store(:local, "choices", json.encode(choices))
  tab
}

pub fn open_on_phone(choices: Choices) -> BrowserTab {
  tab = open_blank_tab()
  tab.add_touch_screen()
  tab.resize(390, 800)
  tab.store(:local, "choices", json.encode(choices))
  tab.visit("/")
  tab
}

// The plan's worth, and then the wheats to order.
pub fn plan_of(tab: BrowserTab) -> List<Text> {
  tab.click("Sowing plan")
  tab.texts(css(".totals h2, .orders li"))
}

pub const four_fields_plan: List<Text> = [
  "This plan is worth €7,260",
  "Order 75 ha of Drover",
  "Order 40 ha of Marlpit",
]

pub fn choose(tab: BrowserTab, field: Str) { tab.click(css(".fields button", text: field)) }

pub fn saved_choices(tab: BrowserTab) -> Choices {
  json.decode<Choices>(tab.stored(:local, "choices") else panic("nothing is saved"))
}

pub fn saved_fields(tab: BrowserTab) -> List<Text> {
  saved_choices(tab).fields.map(it => "{it.name} {it.area} {it.soil.name} {sowing_date(it.sown)}")
}

pub fn enter(tab: BrowserTab, label: Str, text: Str) {
  tab.type(label, text)
  tab.press("enter")
}
