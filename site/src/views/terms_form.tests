import test_tabs { css, open_tab }
import ../samples { four_fields }
import ../terms { Terms }
import ./plan_steps { forgone, headline, open_plan, orders, price_box, rows, seed_box, sown }
import ./steps { choose, copy_link, enter, open_saved }

with test_tabs

test "the plan follows the limit, and whether wheats must be proven in a drought" {
  tab = open_plan()
  tab.click("1")
  expect headline(tab) == "This plan is worth €4,540" and orders(tab) == ["Order 90 ha of Goldspur"]
  expect sown(tab) == "Goldspur €1,360 Goldspur €1,440 Goldspur €1,740"
  expect rows(tab)[1]
    == "Heath 25 ha Keep Bellwether What qualifies here would go over your limit of 1 new wheat. Drover leads here, and yields 0.62 t/ha more than Bellwether: 15.50 t on this field."

  tab.click("3")
  expect headline(tab) == "This plan is worth €8,960"
  expect sown(tab) == "Goldspur €1,360 Drover €2,100 Marlpit €3,760 Goldspur €1,740"
  expect forgone(tab) == [] and tab.count(css(".filtered")) == 0

  tab.click("Only wheats proven in a drought")
  tab.reload()
  tab.click("Sowing plan")
  expect tab.has_text(css(".basis"), "It also needs a dry-year figure there of −0.10 or better.")
  expect headline(tab) == "This plan is worth €8,220"
  expect sown(tab) == "Fieldfare €920 Drover €2,100 Marlpit €3,760 Fieldfare €1,440"
}

test "the plan follows the prices, and the verdict doesn't" {
  tab = open_plan()
  tab.click("3")
  enter(tab, price_box, "185")
  enter(tab, seed_box, "100")
  expect headline(tab) == "This plan is worth €1,326" and sown(tab) == "Drover €368 Marlpit €958"
  expect rows(tab)[0]
    == "Home 20 ha Keep Bellwether Nothing qualifies here. Goldspur leads here, and yields 0.54 t/ha more than Bellwether: 10.80 t on this field."
  expect rows(tab)[3]
    == "Church 30 ha Keep Bellwether Nothing qualifies here. Goldspur leads here, and yields 0.49 t/ha more than Bellwether: 14.70 t on this field."
  expect forgone(tab).size == 2
  for field in ["Church", "Home"] {
    choose(tab, field)
    expect tab.is_visible("Goldspur leads")
  }

  enter(tab, price_box, "100")
  enter(tab, seed_box, "67")
  expect headline(tab) == "There's nothing to order" and orders(tab) == []
  expect tab.texts(css(".keeping")) == List.filled(4, "Keep Bellwether")
}

test "after a bad entry, the plan is worth what it was" {
  set_time_limit(120s)
  tab = open_plan()
  choose(tab, "Heath")
  for (label, typed, words) in [
    ("Field name", " brook ", "already has that name"),
    ("Field name", "", "1 to 24 characters"),
    ("Hectares", "0", "1 to 500"),
    ("Hectares", "501", "1 to 500"),
    ("Hectares", "12.5", "whole hectares"),
    (price_box, "49", "The grain price must be €50 to €500 a tonne, in whole euros."),
    (price_box, "501", "€50 to €500"),
    (price_box, "185.5", "whole euros"),
    (seed_box, "-1", "The extra seed cost must be €0 to €300 a hectare, in whole euros."),
    (seed_box, "301", "€0 to €300"),
    (seed_box, "", "€0 to €300"),
  ] {
    last_good = tab.value(label)
    enter(tab, label, typed)
    expect tab.has_text(css(".toast"), words) and tab.value(label) == last_good
    expect headline(tab) == "This plan is worth €7,260"
    tab.click("Dismiss")
  }
}

test "the plan's settings go in a link" {
  var choices = four_fields()
  choices.terms = Terms { limit: 3, grain_price: 300, seed_cost: 10, only_proven: true }
  friend = open_tab(copy_link(open_saved(choices)), browser: "friend")
  friend.click("Sowing plan")
  expect friend.value(price_box) == "300" and friend.value(seed_box) == "10"
  expect friend.attribute("3", "aria-pressed") == "true"
  expect friend.is_checked("Only wheats proven in a drought")
}
