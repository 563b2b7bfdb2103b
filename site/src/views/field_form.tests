import json
import test_tabs { BrowserTab, css, open_tab }
import ../samples { four_fields }
import ./steps { choose, enter, link_with, open_saved, plan_of, saved_fields, store_choices }

with test_tabs

fn names(tab: BrowserTab) -> List<Text> { tab.texts(css(".fields button")) }

fn chosen_name(tab: BrowserTab) -> Text { tab.texts(css(`.fields [aria-pressed="true"]`)).join("") }

test "a new field comes last, copies the chosen one and becomes chosen" {
  tab = open_saved(four_fields())
  choose(tab, "Heath")
  tab.click("Add a field")
  expect chosen_name(tab) == "Field 5"
  expect saved_fields(tab)[3..] == ["Church 30 loam Oct 20", "Field 5 25 sand Nov 5"]
}

test "four more fields can be added, and a ninth can't" {
  tab = open_saved(four_fields())
  for _ in 0..4 { tab.click("Add a field") }
  expect names(tab)[4..] == ["Field 5", "Field 6", "Field 7", "Field 8"]
  expect not tab.is_visible("Add a field") and tab.is_visible("8 fields is the most.")
}

test "the verdict follows the chosen field, which is the tab's own and outlasts a reload" {
  (tab, other) = (open_saved(four_fields()), open_tab("/"))
  choose(tab, "Brook")
  tab.reload()
  expect tab.is_visible("Marlpit leads") and tab.is_visible("+0.67 t/ha")
  expect chosen_name(other) == "Home"
  choose(tab, "Home")
  expect tab.is_visible("Goldspur leads")
}

test "a new area changes the plan, and leaves the rest of its field alone" {
  tab = open_saved(four_fields())
  choose(tab, "Brook")
  enter(tab, "Hectares", "55")
  tab.reload()
  expect saved_fields(tab)[2] == "Brook 55 clay Oct 25"
  expect plan_of(tab)
    == ["This plan is worth €8,670", "Order 75 ha of Drover", "Order 55 ha of Marlpit"]
}

test "when the chosen field is removed, the first is chosen" {
  tab = open_saved(four_fields())
  choose(tab, "Brook")
  tab.click("Remove Brook")
  tab.click("Remove it")
  expect chosen_name(tab) == "Home"
  expect tab.texts(css(".answer > *"))[..2] == ["Goldspur leads", "+0.54 t/ha over Bellwether"]
  expect plan_of(tab)
    == ["This plan is worth €5,200", "Order 25 ha of Drover", "Order 50 ha of Goldspur"]
}

test "a farm's only field can't go" {
  tab = open_tab("/")
  expect not tab.is_visible("Remove Home")
  tab.click("Add a field")
  choose(tab, "Home")
  tab.click("Remove Home")

  other = open_tab("/")
  choose(other, "Field 2")
  other.click("Remove Field 2")
  other.click("Remove it")
  tab.click("Remove it")
  expect saved_fields(tab) == ["Home 20 loam Oct 15"]
  expect tab.is_visible("A farm's only field can't be removed.")
}

test "removing a field asks first, and another tab goes on with its own" {
  (first, second) = (open_saved(four_fields()), open_tab("/"))
  choose(first, "Heath")
  second.click("Remove Home")
  expect second.is_visible("Remove Home?")
  second.click("Cancel")
  expect second.stored(:local, "choices") == json.encode(four_fields())

  second.click("Remove Home")
  second.click("Remove it")
  first.click("Clay loam")
  first.reload()
  expect names(first) == ["Heath", "Brook", "Church"]
  expect saved_fields(first)
    == ["Heath 25 clay_loam Nov 5", "Brook 40 clay Oct 25", "Church 30 loam Oct 20"]
}

test "a tab that hasn't heard of a removal changes the field that it shows, or none" {
  (name, soil) = each(("Heath", "clay_loam"), ("Home", "sand"))
  tab = open_saved(four_fields())
  choose(tab, name)
  var newer = four_fields()
  newer.remove_field(0)
  store_choices(tab, newer, is_heard: false)
  tab.click("Clay loam")
  expect saved_fields(tab)
    == ["Heath 25 {soil} Nov 5", "Brook 40 clay Oct 25", "Church 30 loam Oct 20"]
  expect tab.is_visible("That field was removed in another tab.") == (name == "Home")
  expect names(tab) == ["Heath", "Brook", "Church"]
}

test "a yes never removes a field that has taken the place of the one asked about" {
  (tab, other) = (open_saved(four_fields()), open_tab("/"))
  tab.click("Add a field")
  tab.click("Remove Field 5")
  choose(other, "Field 5")
  other.click("Remove Field 5")
  other.click("Remove it")
  other.click("Add a field")
  tab.click("Remove it")
  expect names(tab) == ["Home", "Heath", "Brook", "Church", "Field 5"]
}

test "a field that's renamed while the question is open gets a new question" {
  tab = open_saved(four_fields())
  tab.click("Remove Home")
  var newer = four_fields()
  newer.change_field(0, :name("Yard"))
  store_choices(tab, newer, is_heard: each(true, false))
  tab.click("Remove it")
  expect tab.is_visible("Remove Yard?") and saved_fields(tab).size == 4
}

test "fields can be added and removed in a browser that won't save them" {
  tab = open_tab("/")
  tab.set_storage_full(true)
  for _ in 0..2 { tab.click("Add a field") }
  tab.click("Remove Field 3")
  tab.click("Remove it")
  expect names(tab) == ["Home", "Field 2"]
}

test "the four fields can be entered by hand" {
  tab = open_tab("/")
  expect tab.value("Field name") == "Home" and tab.value("Hectares") == "20"
  for (name, area, soil, sown) in [
    (" Heath ", "25", "Sand", "46"), ("Brook", "40", "Clay", "35"), ("Church", "30", "Loam", "30"),
  ] {
    tab.click("Add a field")
    tab.type("Field name", name)
    tab.type("Hectares", area)
    tab.click(soil)
    tab.type("Sowing time", sown)
  }

  expect saved_fields(tab) == [
    "Home 20 loam Oct 15",
    "Heath 25 sand Nov 5",
    "Brook 40 clay Oct 25",
    "Church 30 loam Oct 20",
  ]
}

test "a bad name or area is refused with a sentence, and the last good one stands" {
  set_time_limit(120s)
  tab = open_saved(four_fields())
  choose(tab, "Heath")
  (bad_name, bad_area) = (
    "A field's name must have 1 to 24 characters.",
    "A field's area must be 1 to 500 whole hectares.",
  )
  for (label, typed, sentence) in [
    ("Field name", " brook ", "Another field already has that name."),
    ("Field name", "", bad_name),
    ("Field name", "The far side of the river", bad_name),
    ("Hectares", "0", bad_area),
    ("Hectares", "501", bad_area),
    ("Hectares", "12.5", bad_area),
    ("Hectares", "", bad_area),
  ] {
    enter(tab, label, typed)
    expect tab.is_visible(sentence)
    expect tab.value("Field name") == "Heath" and tab.value("Hectares") == "25"
    expect tab.stored(:local, "choices") == json.encode(four_fields())
    tab.click("Dismiss")
  }

  enter(tab, "Field name", "HEATH")
  expect chosen_name(tab) == "HEATH"
}

test "a name that another tab has just used is refused" {
  tab = open_tab("/")
  store_choices(tab, four_fields(), is_heard: false)
  enter(tab, "Field name", "Church")
  expect names(tab) == ["Home", "Heath", "Brook", "Church"]
}

test "GROSSE can't be typed beside Große, but a link may have both" {
  tab = open_saved(four_fields())
  enter(tab, "Field name", "Große")
  choose(tab, "Heath")
  enter(tab, "Field name", "GROSSE")
  expect tab.is_visible("Another field already has that name.")
  expect names(tab) == ["Große", "Heath", "Brook", "Church"]

  tab.visit(
    link_with(json.encode(four_fields()).replace("Home", "Große").replace("Heath", "GROSSE"))
  )
  expect names(tab) == ["Große", "GROSSE", "Brook", "Church"]
}
