import test_tabs { css }
import ../samples { farm_of, four_fields }
import ./plan_steps { forgone, headline, open_plan, orders, rows, sown }
import ./steps { choose, enter, open_farm, open_saved }

with test_tabs

test "the line about a leader follows the area and the limit, whichever field is chosen" {
  tab = open_saved(farm_of(four_fields().fields[1..3]))
  tab.click("Sowing plan")
  tab.click("1")
  expect headline(tab) == "This plan is worth €3,760" and orders(tab) == ["Order 40 ha of Marlpit"]
  planned = rows(tab)
  expect planned[0]
    == "Heath 25 ha Keep Bellwether What qualifies here would go over your limit of 1 new wheat. Drover leads here, and yields 0.62 t/ha more than Bellwether: 15.50 t on this field."
  expect forgone(tab).size == 1
  choose(tab, "Brook")
  expect tab.is_visible("Marlpit leads") and rows(tab) == planned

  choose(tab, "Heath")
  enter(tab, "Hectares", "30")
  expect forgone(tab)
    == ["Drover leads here, and yields 0.62 t/ha more than Bellwether: 18.60 t on this field."]
  tab.click("2")
  expect orders(tab) == ["Order 30 ha of Drover", "Order 40 ha of Marlpit"] and forgone(tab) == []
}

test "a field gives up a leader that isn't proven in a drought" {
  tab = open_farm("Sand", 850, 51, "Bellwether")
  tab.click("Sowing plan")
  expect sown(tab) == "Redshank €2,720" and forgone(tab) == []
  tab.click("Only wheats proven in a drought")
  expect sown(tab) == "Candlemas €1,840"
  expect forgone(tab) == [
    "Redshank leads here, and yields 0.22 t/ha more than Candlemas: 4.40 t on this field. That's head to head, in 9 trials.",
  ]
}

// On Church, Goldspur's gain is 0.49 and Drover's is 0.38, but they're from different trials.
test "a leader that did worse beside the field's wheat is said to yield less, as it is as a finalist" {
  tab = open_plan()
  expect forgone(tab)[1]
    == "Goldspur leads here, but yields 0.06 t/ha less than Drover: 1.80 t less on this field. That's head to head, in 5 trials."
  choose(tab, "Church")
  tab.click("Ranking")
  for wheat in ["Goldspur", "Drover"] { tab.click("Make {wheat} a finalist") }
  tab.click("Compare finalists")
  expect tab.has_text(css(".matchups"), "Goldspur averaged 0.06 t/ha less than Drover in 5 trials.")
}

test "a leader that seldom met the field's wheat is named, but no difference is made up" {
  tab = open_plan()
  tab.type("Rain in a usual year", "500")
  tab.click("Only wheats proven in a drought")
  expect forgone(tab).has(
    "Goldspur leads here. It shared 1 trial with Drover, which is too few to say how their yields differ."
  )
}

test "a field that's told to stay has no leader to give up" {
  tab = open_saved(farm_of(four_fields().fields[2..3]))
  tab.type("The wheat you grow now", "Marlpit")
  tab.click("Sowing plan")
  expect tab.is_visible("Stay with Marlpit")
  expect rows(tab) == ["Brook 40 ha Keep Marlpit Nothing qualifies here."]
}

test "on a phone, the line about a leader has the whole width of its row" {
  set_time_limit(120s)
  tab = open_plan()
  tab.resize(340, 800)
  row = tab.bounding_boxes(css(".sowings tbody tr"))[0]
  expect tab.bounding_boxes(css(".forgone")).map(box => box.width.round()) == [row.width, row.width]
  expect not tab.overflows_horizontally(css(".sowings"))
}
