// Steps that several page tests take.
import json
import test_tabs { BrowserTab, css, open_tab }
import ../choices { Choices }
import ../wording { sowing_date }

pub fn open_farm(soil: Str, rain: Int, sown: Int, current: Str) -> BrowserTab {
  tab = open_tab("/")
  tab.click(soil)
  tab.type("Rain in a usual year", "{rain}")
  tab.type("Sowing time", "{sown}")
  tab.type("The wheat you grow now", current)
  tab
}

pub fn open_saved(choices: Choices) -> BrowserTab {
  tab = open_tab("/")
  tab.store(:local, "choices", json.encode(choices))
  tab
}

pub fn choose(tab: BrowserTab, field: Str) { tab.click(css(".fields button", text: field)) }

pub fn saved_choices(tab: BrowserTab) -> Choices {
  json.decode<Choices>(tab.stored(:local, "choices") else panic("nothing is saved"))
}

pub fn saved_fields(tab: BrowserTab) -> List<Text> {
  saved_choices(tab).fields.map(it => "{it.name} {it.area} {it.soil.name} {sowing_date(it.sown)}")
}

pub fn enter(tab: BrowserTab, label: Str, text: Str) {
  tab.type(label, text)
  tab.press("enter")
}
