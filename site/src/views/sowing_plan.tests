import json
import test_tabs { BrowserTab, css, open_tab }
import ../samples { four_fields }
import ./steps { choose, enter, open_farm, open_saved }

with test_tabs

fn open_plan() -> BrowserTab {
  tab = open_saved(four_fields())
  tab.click("Sowing plan")
  tab
}

fn orders(tab: BrowserTab) -> List<Text> { tab.texts(css(".orders li")) }

fn rows(tab: BrowserTab) -> List<Text> { tab.texts(css(".sowings tbody tr")) }

test "an older link opens as Home, and its plan warns of a missing dry-year figure" {
  tab = open_tab(
    "/?farm=%7B%22farm%22%3A%7B%22soil%22%3A%22loam%22%2C%22rain%22%3A600%2C%22sown%22%3A25%7D%2C%22likeness%22%3A%22similar%22%2C%22needs%22%3A%7B%7D%2C%22current%22%3A%22bellwether%22%2C%22finalists%22%3A%5B%5D%7D"
  )
  expect tab.is_visible("Save it as mine") and tab.is_visible("Goldspur leads")
  tab.click("Sowing plan")
  expect orders(tab) == ["Order 20 ha of Goldspur"]
  expect rows(tab)
    == ["Home 20 ha Goldspur It has no dry-year figure here. 1 +0.54 10 10.80 t €1,360 None"]
}

test "of two wheats that are worth the same, the plan takes the higher in the list" {
  tab = open_farm("Sand", 650, 30, "Bellwether")
  expect tab.texts(css(".ranked .name"))[..2] == ["Fieldfare", "Drover"]
  expect tab.texts(css(".ranked .rank"))[..2] == ["1", "1"]
  tab.click("Sowing plan")
  expect orders(tab) == ["Order 20 ha of Fieldfare"] and tab.is_visible("This plan is worth €1,120")
}

test "the four fields share two wheats, after a reload and by a link too" {
  tab = open_plan()
  expect tab.is_visible("This plan is worth €7,260")
  expect tab.has_text(css(".totals"), "from 59.30 t of extra grain")
  expect orders(tab) == ["Order 75 ha of Drover", "Order 40 ha of Marlpit"]
  planned = rows(tab)
  expect planned[0] == "Home 20 ha Drover 3 +0.28 23 5.60 t €320 +0.53"
  expect tab.texts(css(".sowings td:nth-child(2) b")) == ["Drover", "Drover", "Marlpit", "Drover"]
  expect tab.texts(css(".sowings td:nth-child(7) b")) == ["€320", "€2,100", "€3,760", "€1,080"]

  tab.click("Copy a link to this farm")
  link = tab.copied() else panic("nothing was copied")
  friend = open_tab("/?{link.cut('?').1 else panic("the link has no query")}", browser: "friend")
  tab.reload()
  for reader in [tab, friend] {
    reader.click("Sowing plan")
    expect rows(reader) == planned
  }
}

test "clicking a field's name chooses it" {
  tab = open_plan()
  tab.click(css(".field-name", text: "Brook"))
  expect tab.is_visible("Marlpit leads") and tab.value("Field name") == "Brook"
  expect tab.texts(css(`.field-name[aria-current="true"]`)) == ["Brook"]
  expect tab.is_visible("This plan is worth €7,260")
}

test "a field that keeps a wheat that fails the filters says so" {
  tab = open_saved(four_fields())
  tab.type("Ripening", "Early")
  tab.click("Sowing plan")
  expect orders(tab) == ["Order 75 ha of Drover"] and tab.is_visible("This plan is worth €3,500")
  expect rows(tab)[2]
    == "Brook 40 ha Keep Bellwether Nothing qualifies here. Bellwether fails your filters."
}

test "a field where nothing has a rank keeps its wheat" {
  tab = open_plan()
  tab.click("Close")
  tab.type("The wheat you grow now", "Sunspire")
  expect rows(tab) == [
    "Home 20 ha Keep Sunspire Nothing has a rank here.",
    "Heath 25 ha Keep Sunspire Nothing has a rank here.",
    "Brook 40 ha Candlemas It has no dry-year figure here. 1 +0.40 5 16.00 t €1,600 None",
    "Church 30 ha Keep Sunspire Nothing has a rank here.",
  ]
}
