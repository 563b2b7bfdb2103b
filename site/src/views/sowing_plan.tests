import test_tabs { BrowserTab, css, open_tab }
import ../field { Field, FieldName }
import ../needs { Needs }
import ../samples { farm_of, four_fields }
import ../sites { Soil }
import ../terms { Terms }
import ../trials { SowingDay }
import ./steps { choose, copy_link, enter, open_farm, open_saved, store_choices }

with test_tabs

fn open_plan() -> BrowserTab {
  tab = open_saved(four_fields())
  tab.click("Sowing plan")
  tab
}

fn orders(tab: BrowserTab) -> List<Text> { tab.texts(css(".orders li")) }

fn rows(tab: BrowserTab) -> List<Text> { tab.texts(css(".sowings tbody tr")) }

fn forgone(tab: BrowserTab) -> List<Text> { tab.texts(css(".forgone")) }

test "an older link opens as Home, and its plan warns of a missing dry-year figure" {
  tab = open_tab(
    "/?farm=%7B%22farm%22%3A%7B%22soil%22%3A%22loam%22%2C%22rain%22%3A600%2C%22sown%22%3A25%7D%2C%22likeness%22%3A%22similar%22%2C%22needs%22%3A%7B%7D%2C%22current%22%3A%22bellwether%22%2C%22finalists%22%3A%5B%5D%7D"
  )
  expect tab.is_visible("Save it as mine") and tab.is_visible("Goldspur leads")
  tab.click("Sowing plan")
  expect orders(tab) == ["Order 20 ha of Goldspur"]
  expect rows(tab)
    == ["Home 20 ha Goldspur It has no dry-year figure here. 1 +0.54 10 10.80 t €1,360 None"]
}

test "of two wheats that are worth the same, the plan takes the higher in the list" {
  tab = open_farm("Sand", 650, 30, "Bellwether")
  expect tab.texts(css(".ranked .name"))[..2] == ["Fieldfare", "Drover"]
  expect tab.texts(css(".ranked .rank"))[..2] == ["1", "1"]
  tab.click("Sowing plan")
  expect orders(tab) == ["Order 20 ha of Fieldfare"] and tab.is_visible("This plan is worth €1,120")
}

test "the four fields share two wheats, after a reload and by a link too" {
  tab = open_plan()
  expect tab.is_visible("This plan is worth €7,260")
  expect tab.has_text(css(".totals"), "from 59.30 t of extra grain")
  expect orders(tab) == ["Order 75 ha of Drover", "Order 40 ha of Marlpit"]
  planned = rows(tab)
  expect planned[0]
    == "Home 20 ha Drover Goldspur leads here, and yields 0.06 t/ha more than Drover: 1.20 t on this field. That's head to head, in 5 trials. 3 +0.28 23 5.60 t €320 +0.53"
  expect tab.texts(css(".sowings td:nth-child(2) b")) == ["Drover", "Drover", "Marlpit", "Drover"]
  expect tab.texts(css(".sowings td:nth-child(7) b")) == ["€320", "€2,100", "€3,760", "€1,080"]

  friend = open_tab(copy_link(tab), browser: "friend")
  tab.reload()
  for reader in [tab, friend] {
    reader.click("Sowing plan")
    expect rows(reader) == planned
  }
}

test "clicking a field's name chooses it" {
  tab = open_plan()
  tab.click(css(".field-name", text: "Brook"))
  expect tab.is_visible("Marlpit leads") and tab.value("Field name") == "Brook"
  expect tab.texts(css(`.field-name[aria-current="true"]`)) == ["Brook"]
  expect tab.is_visible("This plan is worth €7,260")
}

test "a field that keeps a wheat that fails the filters says so" {
  tab = open_saved(four_fields())
  tab.type("Ripening", "Early")
  tab.click("Sowing plan")
  expect orders(tab) == ["Order 75 ha of Drover"] and tab.is_visible("This plan is worth €3,500")
  expect rows(tab)[2]
    == "Brook 40 ha Keep Bellwether Nothing qualifies here. Bellwether fails your filters. Candlemas leads here, and yields 0.15 t/ha more than Bellwether: 6.00 t on this field."
  expect forgone(tab).size == 1 and tab.has_text(css(".totals"), "Filters are set")
}

test "the plan says when any one filter is set, even one that hides nothing or everything" {
  tab = open_plan()
  for needs in [
    Needs { rust: 1 },
    Needs { septoria: 7 },
    Needs { fusarium: 9 },
    Needs { tallest: 90 },
    Needs { ripening: :late },
    Needs {},
  ] {
    var choices = four_fields()
    choices.needs = needs
    store_choices(tab, choices)
    expect tab.has_text(css(".totals"), "Filters are set") == (needs != Needs {})
  }
}

test "a field where nothing has a rank keeps its wheat" {
  tab = open_plan()
  tab.click("Close")
  tab.type("The wheat you grow now", "Sunspire")
  expect rows(tab) == [
    "Home 20 ha Keep Sunspire Nothing has a rank here.",
    "Heath 25 ha Keep Sunspire Nothing has a rank here.",
    "Brook 40 ha Candlemas It has no dry-year figure here. 1 +0.40 5 16.00 t €1,600 None",
    "Church 30 ha Keep Sunspire Nothing has a rank here.",
  ]
}

const price_box = "Grain price, €/t"
const seed_box = "Extra seed cost, €/ha"

fn headline(tab: BrowserTab) -> Text { tab.texts(css(".totals h2"))[0] }

// Each new wheat, and then its worth.
fn sown(tab: BrowserTab) -> Text {
  tab.texts(css(".sowings td:nth-child(2) b, .sowings td:nth-child(7) b")).join(" ")
}

test "the plan follows the limit, and whether wheats must be proven in a drought" {
  tab = open_plan()
  tab.click("1")
  expect headline(tab) == "This plan is worth €4,540" and orders(tab) == ["Order 90 ha of Goldspur"]
  expect sown(tab) == "Goldspur €1,360 Goldspur €1,440 Goldspur €1,740"
  expect rows(tab)[1]
    == "Heath 25 ha Keep Bellwether What qualifies here would go over your limit of 1 new wheat. Drover leads here, and yields 0.62 t/ha more than Bellwether: 15.50 t on this field."

  tab.click("3")
  expect headline(tab) == "This plan is worth €8,960"
  expect sown(tab) == "Goldspur €1,360 Drover €2,100 Marlpit €3,760 Goldspur €1,740"
  expect forgone(tab) == [] and tab.count(css(".filtered")) == 0

  tab.click("Only wheats proven in a drought")
  tab.reload()
  tab.click("Sowing plan")
  expect tab.has_text(css(".basis"), "It also needs a dry-year figure there of −0.10 or better.")
  expect headline(tab) == "This plan is worth €8,220"
  expect sown(tab) == "Fieldfare €920 Drover €2,100 Marlpit €3,760 Fieldfare €1,440"
}

test "the plan follows the prices, and the verdict doesn't" {
  tab = open_plan()
  tab.click("3")
  enter(tab, price_box, "185")
  enter(tab, seed_box, "100")
  expect headline(tab) == "This plan is worth €1,326" and sown(tab) == "Drover €368 Marlpit €958"
  expect rows(tab)[0]
    == "Home 20 ha Keep Bellwether Nothing qualifies here. Goldspur leads here, and yields 0.54 t/ha more than Bellwether: 10.80 t on this field."
  expect rows(tab)[3]
    == "Church 30 ha Keep Bellwether Nothing qualifies here. Goldspur leads here, and yields 0.49 t/ha more than Bellwether: 14.70 t on this field."
  expect forgone(tab).size == 2
  for field in ["Church", "Home"] {
    choose(tab, field)
    expect tab.is_visible("Goldspur leads")
  }

  enter(tab, price_box, "100")
  enter(tab, seed_box, "67")
  expect headline(tab) == "There's nothing to order" and orders(tab) == []
  expect tab.texts(css(".keeping")) == List.filled(4, "Keep Bellwether")
}

test "the line about a leader follows the area and the limit, whichever field is chosen" {
  tab = open_saved(farm_of(four_fields().fields[1..3]))
  tab.click("Sowing plan")
  tab.click("1")
  expect headline(tab) == "This plan is worth €3,760" and orders(tab) == ["Order 40 ha of Marlpit"]
  planned = rows(tab)
  expect planned[0]
    == "Heath 25 ha Keep Bellwether What qualifies here would go over your limit of 1 new wheat. Drover leads here, and yields 0.62 t/ha more than Bellwether: 15.50 t on this field."
  expect forgone(tab).size == 1
  choose(tab, "Brook")
  expect tab.is_visible("Marlpit leads") and rows(tab) == planned

  choose(tab, "Heath")
  enter(tab, "Hectares", "30")
  expect forgone(tab)
    == ["Drover leads here, and yields 0.62 t/ha more than Bellwether: 18.60 t on this field."]
  tab.click("2")
  expect orders(tab) == ["Order 30 ha of Drover", "Order 40 ha of Marlpit"] and forgone(tab) == []
}

test "a field gives up a leader that isn't proven in a drought" {
  tab = open_farm("Sand", 850, 51, "Bellwether")
  tab.click("Sowing plan")
  expect sown(tab) == "Redshank €2,720" and forgone(tab) == []
  tab.click("Only wheats proven in a drought")
  expect sown(tab) == "Candlemas €1,840"
  expect forgone(tab) == [
    "Redshank leads here, and yields 0.22 t/ha more than Candlemas: 4.40 t on this field. That's head to head, in 9 trials.",
  ]
}

// On Church, Goldspur's gain is 0.49 and Drover's is 0.38, but they're from different trials.
test "a leader that did worse beside the field's wheat is said to yield less, as it is as a finalist" {
  tab = open_plan()
  expect forgone(tab)[1]
    == "Goldspur leads here, but yields 0.06 t/ha less than Drover: 1.80 t less on this field. That's head to head, in 5 trials."
  choose(tab, "Church")
  tab.click("Ranking")
  for wheat in ["Goldspur", "Drover"] { tab.click("Make {wheat} a finalist") }
  tab.click("Compare finalists")
  expect tab.has_text(css(".matchups"), "Goldspur averaged 0.06 t/ha less than Drover in 5 trials.")
}

test "a leader that seldom met the field's wheat is named, but no difference is made up" {
  tab = open_plan()
  tab.type("Rain in a usual year", "500")
  tab.click("Only wheats proven in a drought")
  expect forgone(tab).has(
    "Goldspur leads here. It shared 1 trial with Drover, which is too few to say how their yields differ."
  )
}

test "a field that's told to stay has no leader to give up" {
  tab = open_saved(farm_of(four_fields().fields[2..3]))
  tab.type("The wheat you grow now", "Marlpit")
  tab.click("Sowing plan")
  expect tab.is_visible("Stay with Marlpit")
  expect rows(tab) == ["Brook 40 ha Keep Marlpit Nothing qualifies here."]
}

test "on a phone, the line about a leader has the whole width of its row" {
  set_time_limit(120s)
  tab = open_plan()
  tab.resize(340, 800)
  row = tab.bounding_boxes(css(".sowings tbody tr"))[0]
  expect tab.bounding_boxes(css(".forgone")).map(box => box.width.round()) == [row.width, row.width]
  expect not tab.overflows_horizontally(css(".sowings"))
}

test "after a bad entry, the plan is worth what it was" {
  set_time_limit(120s)
  tab = open_plan()
  choose(tab, "Heath")
  for (label, typed, words) in [
    ("Field name", " brook ", "already has that name"),
    ("Field name", "", "1 to 24 characters"),
    ("Hectares", "0", "1 to 500"),
    ("Hectares", "501", "1 to 500"),
    ("Hectares", "12.5", "whole hectares"),
    (price_box, "49", "The grain price must be €50 to €500 a tonne, in whole euros."),
    (price_box, "501", "€50 to €500"),
    (price_box, "185.5", "whole euros"),
    (seed_box, "-1", "The extra seed cost must be €0 to €300 a hectare, in whole euros."),
    (seed_box, "301", "€0 to €300"),
    (seed_box, "", "€0 to €300"),
  ] {
    last_good = tab.value(label)
    enter(tab, label, typed)
    expect tab.has_text(css(".toast"), words) and tab.value(label) == last_good
    expect headline(tab) == "This plan is worth €7,260"
    tab.click("Dismiss")
  }
}

test "the plan's settings go in a link" {
  var choices = four_fields()
  choices.terms = Terms { limit: 3, grain_price: 300, seed_cost: 10, only_proven: true }
  friend = open_tab(copy_link(open_saved(choices)), browser: "friend")
  friend.click("Sowing plan")
  expect friend.value(price_box) == "300" and friend.value(seed_box) == "10"
  expect friend.attribute("3", "aria-pressed") == "true"
  expect friend.is_checked("Only wheats proven in a drought")
}

test "the largest plan keeps up with the rain's slider" {
  set_time_limit(120s)
  var choices = farm_of(List.filled_by(8, id => Field {
    id,
    name: FieldName("Strip {id}"),
    area: 500,
    soil: Soil.all[id % 4],
    sown: SowingDay(20 + 2 * id),
  }))

  choices.likeness = :broad
  choices.terms = Terms { limit: 3, grain_price: 500, seed_cost: 0 }
  choices.grow(:quern)
  tab = open_saved(choices)
  tab.click("Sowing plan")
  for rain in ["650", "700", "750", "800"] {
    earlier = headline(tab)
    tab.type("Rain in a usual year", rain)
    expect headline(tab) != earlier and rows(tab).size == 8 and tab.count(css(".keeping")) == 0
  }
}

test "the four fields' names each take one line, on screen and in print" {
  set_time_limit(120s)
  var choices = four_fields()
  choices.change_field(0, :name("Churchyard"))
  tab = open_saved(choices)
  tab.click("Sowing plan")
  for width in [360, 860, 900, 1200, 1250, 720] {
    tab.resize(width, 800)
    tab.set_printing(width == 720)
    expect tab.bounding_boxes(css(".field-name")).all(box => box.height < 30.0)
    expect forgone(tab).size == 2 and not tab.overflows_horizontally(css("html"))
  }
}

// The last name has to break, and the largest figures leave the names the least room.
test "a word of ten letters stays whole at any width and on paper, and nothing spills" {
  set_time_limit(300s)
  names: List<Text> = ["I", "Church", "Hammerwood", "Commonwood", "WOODMEADOW", "W".repeat(24)]
  var choices = farm_of(List.filled_by(names.size, id => Field {
    id,
    name: FieldName(names[id]),
    area: 500,
    soil: Soil.all[id % 4],
    sown: 25,
  }))

  choices.terms = Terms { grain_price: 500, seed_cost: 0 }
  choices.grow(:thistledown)
  tab = open_saved(choices)
  tab.click("Sowing plan")
  is_printing = each(false, true)
  tab.set_printing(is_printing)

  // The table is tightest just before it turns into cards, and just after the form moves beside it.
  narrowest = if is_printing { 700 } else { 360 }
  for width in List.filled_by(25, i => narrowest + 40 * i) + [844, 961, 1184] {
    tab.resize(width, 800)
    for part in [".field-name", ".fields span"] {
      boxes = tab.bounding_boxes(css(part))
      expect boxes[..5].all(box => (box.height / boxes[0].height).round() == 1.0)
    }

    for part in [
      "html",
      ".sowings",
      ".sowings td:not(:nth-child(2))",
      ".field-name",
      ".fields span",
    ] {
      expect not tab.overflows_horizontally(css(part))
    }
  }
}
