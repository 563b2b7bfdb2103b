// Steps that the tests of the sowing plan share.
import test_tabs { BrowserTab, css }
import ../samples { four_fields }
import ./steps { open_saved }

pub const price_box = "Grain price, €/t"
pub const seed_box = "Extra seed cost, €/ha"

pub fn open_plan() -> BrowserTab {
  tab = open_saved(four_fields())
  tab.click("Sowing plan")
  tab
}

pub fn headline(tab: BrowserTab) -> Text { tab.texts(css(".totals h2"))[0] }

pub fn orders(tab: BrowserTab) -> List<Text> { tab.texts(css(".orders li")) }

pub fn rows(tab: BrowserTab) -> List<Text> { tab.texts(css(".sowings tbody tr")) }

// Each new wheat, and then its worth.
pub fn sown(tab: BrowserTab) -> Text {
  tab.texts(css(".sowings td:nth-child(2) b, .sowings td:nth-child(7) b")).join(" ")
}

pub fn forgone(tab: BrowserTab) -> List<Text> { tab.texts(css(".forgone")) }
