// Steps that several page tests take.
import test_tabs { BrowserTab, open_tab }

pub fn open_farm(soil: Str, rain: Int, sown: Int, current: Str) -> BrowserTab {
  tab = open_tab("/")
  tab.click(soil)
  tab.type("Rain in a usual year", "{rain}")
  tab.type("Sowing time", "{sown}")
  tab.type("The wheat you grow now", current)
  tab
}
