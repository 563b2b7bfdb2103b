import test_tabs { css, open_tab }
import ../field { Field, FieldName }
import ../needs { Needs }
import ../samples { farm_of, four_fields }
import ../sites { Soil }
import ../terms { Terms }
import ../trials { SowingDay }
import ./plan_steps { forgone, headline, open_plan, orders, rows }
import ./steps { copy_link, open_farm, open_saved, store_choices }

with test_tabs

test "an older link opens as Home, and its plan warns of a missing dry-year figure" {
  tab = open_tab(
    "/?farm=%7B%22farm%22%3A%7B%22soil%22%3A%22loam%22%2C%22rain%22%3A600%2C%22sown%22%3A25%7D%2C%22likeness%22%3A%22similar%22%2C%22needs%22%3A%7B%7D%2C%22current%22%3A%22bellwether%22%2C%22finalists%22%3A%5B%5D%7D"
  )
  expect tab.is_visible("Save it as mine") and tab.is_visible("Goldspur leads")
  tab.click("Sowing plan")
  expect orders(tab) == ["Order 20 ha of Goldspur"]
  expect rows(tab)
    == ["Home 20 ha Goldspur It has no dry-year figure here. 1 +0.54 10 10.80 t €1,360 None"]
}

test "of two wheats that are worth the same, the plan takes the higher in the list" {
  tab = open_farm("Sand", 650, 30, "Bellwether")
  expect tab.texts(css(".ranked .name"))[..2] == ["Fieldfare", "Drover"]
  expect tab.texts(css(".ranked .rank"))[..2] == ["1", "1"]
  tab.click("Sowing plan")
  expect orders(tab) == ["Order 20 ha of Fieldfare"] and tab.is_visible("This plan is worth €1,120")
}

test "the four fields share two wheats, after a reload and by a link too" {
  tab = open_plan()
  expect tab.is_visible("This plan is worth €7,260")
  expect tab.has_text(css(".totals"), "from 59.30 t of extra grain")
  expect orders(tab) == ["Order 75 ha of Drover", "Order 40 ha of Marlpit"]
  planned = rows(tab)
  expect planned[0]
    == "Home 20 ha Drover Goldspur leads here, and yields 0.06 t/ha more than Drover: 1.20 t on this field. That's head to head, in 5 trials. 3 +0.28 23 5.60 t €320 +0.53"
  expect tab.texts(css(".sowings td:nth-child(2) b")) == ["Drover", "Drover", "Marlpit", "Drover"]
  expect tab.texts(css(".sowings td:nth-child(7) b")) == ["€320", "€2,100", "€3,760", "€1,080"]

  friend = open_tab(copy_link(tab), browser: "friend")
  tab.reload()
  for reader in [tab, friend] {
    reader.click("Sowing plan")
    expect rows(reader) == planned
  }
}

test "clicking a field's name chooses it" {
  tab = open_plan()
  tab.click(css(".field-name", text: "Brook"))
  expect tab.is_visible("Marlpit leads") and tab.value("Field name") == "Brook"
  expect tab.texts(css(`.field-name[aria-current="true"]`)) == ["Brook"]
  expect tab.is_visible("This plan is worth €7,260")
}

test "a field that keeps a wheat that fails the filters says so" {
  tab = open_saved(four_fields())
  tab.type("Ripening", "Early")
  tab.click("Sowing plan")
  expect orders(tab) == ["Order 75 ha of Drover"] and tab.is_visible("This plan is worth €3,500")
  expect rows(tab)[2]
    == "Brook 40 ha Keep Bellwether Nothing qualifies here. Bellwether fails your filters. Candlemas leads here, and yields 0.15 t/ha more than Bellwether: 6.00 t on this field."
  expect forgone(tab).size == 1 and tab.has_text(css(".totals"), "Filters are set")
}

test "the plan says when any one filter is set, even one that hides nothing or everything" {
  tab = open_plan()
  for needs in [
    Needs { rust: 1 },
    Needs { septoria: 7 },
    Needs { fusarium: 9 },
    Needs { tallest: 90 },
    Needs { ripening: :late },
    Needs {},
  ] {
    var choices = four_fields()
    choices.needs = needs
    store_choices(tab, choices)
    expect tab.has_text(css(".totals"), "Filters are set") == (needs != Needs {})
  }
}

test "a field where nothing has a rank keeps its wheat" {
  tab = open_plan()
  tab.click("Close")
  tab.type("The wheat you grow now", "Sunspire")
  expect rows(tab) == [
    "Home 20 ha Keep Sunspire Nothing has a rank here.",
    "Heath 25 ha Keep Sunspire Nothing has a rank here.",
    "Brook 40 ha Candlemas It has no dry-year figure here. 1 +0.40 5 16.00 t €1,600 None",
    "Church 30 ha Keep Sunspire Nothing has a rank here.",
  ]
}

test "the largest plan keeps up with the rain's slider" {
  set_time_limit(120s)
  var choices = farm_of(List.filled_by(8, id => Field {
    id,
    name: FieldName("Strip {id}"),
    area: 500,
    soil: Soil.all[id % 4],
    sown: SowingDay(20 + 2 * id),
  }))

  choices.likeness = :broad
  choices.terms = Terms { limit: 3, grain_price: 500, seed_cost: 0 }
  choices.grow(:quern)
  tab = open_saved(choices)
  tab.click("Sowing plan")
  for rain in ["650", "700", "750", "800"] {
    earlier = headline(tab)
    tab.type("Rain in a usual year", rain)
    expect headline(tab) != earlier and rows(tab).size == 8 and tab.count(css(".keeping")) == 0
  }
}

test "the four fields' names each take one line, on screen and in print" {
  set_time_limit(120s)
  var choices = four_fields()
  choices.change_field(0, :name("Churchyard"))
  tab = open_saved(choices)
  tab.click("Sowing plan")
  for width in [360, 860, 900, 1200, 1250, 720] {
    tab.resize(width, 800)
    tab.set_printing(width == 720)
    expect tab.bounding_boxes(css(".field-name")).all(box => box.height < 30.0)
    expect forgone(tab).size == 2 and not tab.overflows_horizontally(css("html"))
  }
}

// The last name has to break, and the largest figures leave the names the least room.
test "a word of ten letters stays whole at any width and on paper, and nothing spills" {
  set_time_limit(300s)
  names: List<Text> = ["I", "Church", "Hammerwood", "Commonwood", "WOODMEADOW", "W".repeat(24)]
  var choices = farm_of(List.filled_by(names.size, id => Field {
    id,
    name: FieldName(names[id]),
    area: 500,
    soil: Soil.all[id % 4],
    sown: 25,
  }))

  choices.terms = Terms { grain_price: 500, seed_cost: 0 }
  choices.grow(:thistledown)
  tab = open_saved(choices)
  tab.click("Sowing plan")
  is_printing = each(false, true)
  tab.set_printing(is_printing)

  // The table is tightest just before it turns into cards, and just after the form moves beside it.
  narrowest = if is_printing { 700 } else { 360 }
  for width in List.filled_by(25, i => narrowest + 40 * i) + [844, 961, 1184] {
    tab.resize(width, 800)
    for part in [".field-name", ".fields span"] {
      boxes = tab.bounding_boxes(css(part))
      expect boxes[..5].all(box => (box.height / boxes[0].height).round() == 1.0)
    }

    for part in [
      "html",
      ".sowings",
      ".sowings td:not(:nth-child(2))",
      ".field-name",
      ".fields span",
    ] {
      expect not tab.overflows_horizontally(css(part))
    }
  }
}
