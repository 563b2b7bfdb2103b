import test_tabs { css, open_tab }
import ../choices { Choices }
import ../needs { Needs }
import ../samples { four_fields }
import ../terms { Terms }
import ../varieties { Disease }
import ./steps { link_to, link_with, open_saved, plan_of }

with test_tabs

test "each filter keeps just the varieties that meet it" {
  tab = open_tab("/")
  (label, choice, kept): (Str, Str, List<Text>) = each(
    ("Yellow rust", "9 only", ["Larkrise", "Dunnock", "Nightjar"]),
    ("Septoria", "8 or better", ["Brackwater", "Redshank", "Nightjar"]),
    ("Fusarium", "8 or better", ["Marlpit", "Quern"]),
    ("Height", "Up to 80 cm", ["Goldspur", "Dunnock", "Sunspire"]),
    ("Ripening", "Early", ["Drover", "Larkrise", "Corncrake", "Thistledown", "Candlemas"]),
  )
  tab.type(label, choice)
  expect tab.texts(css("td .name")) == kept
  tab.type(label, "Any")
  expect tab.count(css("td .name")) == 17
}

test "filters combine, and the ranks and the verdict follow them" {
  tab = open_tab("/")
  expect not tab.has_text(css(".eyebrow"), "filters")
  tab.type("Yellow rust", "8 or better")
  tab.type("Ripening", "Early")
  expect tab.texts(css("td .name")) == ["Larkrise", "Corncrake"]
  expect tab.texts(css("td .rank")) == ["1", "2"]
  expect tab.is_visible("Larkrise leads") and tab.has_text(css(".eyebrow"), "filters")
  expect tab.texts(css(".hidden-count")) == ["Your filters hide 15 varieties."]
}

test "filters that nothing passes can be cleared" {
  tab = open_tab("/")
  tab.type("Yellow rust", "9 only")
  tab.type("Fusarium", "9 only")
  expect tab.is_visible("Nothing fits") and tab.count(css("table")) == 0
  tab.click("Clear filters")
  expect tab.is_visible("Goldspur leads") and tab.value("Fusarium") == ""
}

test "clearing the filters keeps the finalists and the plan's settings" {
  var choices = four_fields()
  choices.add_finalist(:goldspur)
  choices.needs.rust = 7
  choices.terms = Terms { limit: 3, grain_price: 250 }
  tab = open_saved(choices)
  expect plan_of(tab)
    == ["This plan is worth €8,025", "Order 25 ha of Drover", "Order 90 ha of Fieldfare"]

  tab.click("Ranking")
  tab.click("Clear filters")
  expect tab.texts(css(".tray b")) == ["Goldspur"]
  expect plan_of(tab) == [
    "This plan is worth €12,350",
    "Order 25 ha of Drover",
    "Order 50 ha of Goldspur",
    "Order 40 ha of Marlpit",
  ]
}

test "a filter from a link shows its value, even one that the list doesn't usually offer" {
  tab = open_tab(link_with(`{"needs":{"rust":4,"tallest":83}}`))
  expect tab.texts(css("td .name")) == ["Goldspur", "Larkrise", "Dunnock", "Sunspire"]
  expect tab.value("Height") == "83" and tab.value("Yellow rust") == "4"
}

test "each filter's list shows the value that's in force, whatever it is" (needs: Needs) {
  set_time_limit(300s)
  var choices = Choices()
  choices.needs = needs
  tab = open_tab(link_to(choices))
  for disease in Disease.all {
    expect tab.value(disease.label) == (needs.least_resistance(disease).map(it => "{it}") else "")
  }

  expect tab.value("Height") == (needs.tallest.map(it => "{it}") else "")
  expect tab.value("Ripening") == (needs.ripening.map(it => "{it.name}") else "")
}
