import json
import test_tabs { BrowserTab, css, open_tab, wait }
import ../choices { Choices }
import ../samples { four_fields }
import ./steps {
  choose, copy_link, four_fields_plan, link_to, link_with, open_farm, open_saved, plan_of,
  saved_choices, saved_fields,
}

with test_tabs

// A link to a sandy farm that grows Drover, and has Quern as a finalist.
fn sandy_link() -> Text {
  tab = open_farm("Sand", 520, 40, "Drover")
  tab.click("Make Quern a finalist")
  copy_link(tab)
}

fn clay_farmer_at(link: Str) -> BrowserTab {
  friend = open_tab("/", browser: "friend")
  friend.click("Clay")
  friend.visit(link)
  friend
}

test "a link shows the sender's farm, and trying things there leaves the visitor's own alone" {
  friend = clay_farmer_at(sandy_link())
  expect friend.is_visible("Ranked against Drover") and friend.is_visible("Finalists (1)")
  expect friend.value("Rain in a usual year") == "520" and friend.is_visible("Oct 30")

  friend.click("Loam")
  expect friend.attribute("Loam", "aria-pressed") == "true"
  friend.click("Back to mine")
  expect friend.attribute("Clay", "aria-pressed") == "true" and friend.address() == "/"
  expect friend.is_visible("Ranked against Bellwether")
}

test "a visitor can keep the farm, with their changes" {
  friend = open_tab(sandy_link(), browser: "friend")
  friend.type("Sowing time", "0")
  expect friend.is_visible(css(".notice"))
  friend.click("Save it as mine")
  friend.reload()
  expect friend.is_visible("Ranked against Drover") and friend.is_visible("Sep 20")
  expect not friend.is_visible(css(".notice"))
}

test "a link that was cut short says so" {
  friend = open_tab(sandy_link()[..40], browser: "friend")
  expect friend.has_text(css(".notice"), "That link couldn't be read")
  expect friend.is_visible("Goldspur leads")
  friend.click("Dismiss")
  expect not friend.is_visible(css(".notice"))
}

test "no kind of change to a linked farm reaches what the visitor has saved" {
  link = sandy_link()
  friend = open_tab("/", browser: "friend")
  friend.click("Make Marlpit a finalist")
  own = friend.stored(:local, "choices")
  expect own is not none

  friend.visit(link)
  friend.type("Rain in a usual year", "700")
  friend.click("Broad")
  friend.type("Ripening", "Early")
  friend.type("The wheat you grow now", "Amberley")
  friend.click("Finalists (1)")
  friend.click("Remove Quern")
  friend.click("Compare the leaders")
  expect friend.is_visible("Finalists (3)") and friend.stored(:local, "choices") == own
}

test "a link whose choices break the rules is refused" {
  choices = each(
    `{"finalists":["quern","drover","marlpit","dunnock"]}`,
    `{"current":"quern","finalists":["quern"]}`,
    `{"farm":{"soil":"loam","rain":600,"sown":61}}`,
    `{"needs":{"rust":10}}`,
  )
  friend = open_tab(link_with(choices))
  expect friend.has_text(css(".notice"), "That link couldn't be read")
  expect friend.is_visible("Goldspur leads") and friend.is_visible("Finalists")
}

test "entries in a link that the page doesn't know are ignored" {
  edited = json.encode(four_fields())
    .replace(`"rain":`, `"tractor":"green","rain":`)
    .replace(`"name":"Home"`, `"name":"Home","hedge":true`)
  expect edited.contains("tractor") and edited.contains("hedge")
  tab = open_tab(link_with(edited))
  expect tab.is_visible("Save it as mine") and plan_of(tab) == four_fields_plan
}

test "changes to a linked farm outlast a reload" {
  friend = open_tab(sandy_link(), browser: "friend")
  friend.click("Make Marlpit a finalist")
  friend.reload()
  expect friend.texts(css(".tray b")) == ["Quern and Marlpit"]
}

test "a linked farm that couldn't be saved isn't lost" {
  friend = open_tab(sandy_link(), browser: "friend")
  friend.set_storage_full(true)
  friend.click("Save it as mine")
  expect friend.is_visible("Your changes couldn't be saved on this device.")
  expect friend.is_visible("This browser wouldn't save the farm, so keep its link.")
  friend.reload()
  expect friend.is_visible("Ranked against Drover")
}

test "after a failed save, the visitor's own farm is still there, and Back returns to the link" {
  friend = clay_farmer_at(sandy_link())
  friend.click("Loam")
  friend.set_storage_full(true)
  friend.click("Save it as mine")
  friend.click("Replace it")
  expect friend.is_visible("This browser wouldn't save the farm, so keep its link.")
  friend.click("Back to mine")
  expect friend.attribute("Clay", "aria-pressed") == "true"
  friend.back()
  expect friend.attribute("Loam", "aria-pressed") == "true" and friend.is_visible(css(".notice"))
}

// Browsers limit how often the address may change, and Chromium's limit is 200 times in 10 seconds.
test "a slider on a linked farm keeps up with a held key, and keeps the focus" {
  set_time_limit(300s)
  friend = open_tab(sandy_link(), browser: "friend")
  friend.focus("Sowing time")
  for key in ["left", "right", "left", "right", "left", "right", "left"] {
    for _ in 0..35 { friend.press(key) }
  }

  expect friend.is_visible("Sep 25") and friend.is_focused("Sowing time")
  wait(2s)
  friend.reload()
  expect friend.is_visible("Sep 25")
}

test "saving a linked farm over one's own asks first, and names what would go" {
  link = sandy_link()
  friend = clay_farmer_at(link)
  friend.click("Save it as mine")
  expect friend.has_text(
    css("dialog"),
    "Yours has Home (20 ha, clay, sown Oct 15), with 600 mm of rain, growing Bellwether.",
  )
  friend.click("Cancel")
  expect friend.is_visible("Ranked against Drover") and friend.is_visible(css(".notice"))
  friend.click("Back to mine")
  expect friend.attribute("Clay", "aria-pressed") == "true"

  friend.visit(link)
  friend.click("Save it as mine")
  friend.click("Replace it")
  friend.reload()
  expect friend.address() == "/" and friend.attribute("Sand", "aria-pressed") == "true"
  expect friend.value("Rain in a usual year") == "520" and friend.is_visible("Oct 30")
  expect friend.is_visible("Ranked against Drover")
}

test "Escape and the Back button decline too" {
  friend = clay_farmer_at(sandy_link())
  own = friend.stored(:local, "choices")
  friend.click("Back to mine")
  friend.back()
  friend.click("Save it as mine")
  if each(true, false) { friend.press("escape") } else { friend.forward() }
  expect not friend.is_visible(css("dialog")) and friend.stored(:local, "choices") == own
}

test "it asks just when readable choices are saved, and differ in any way" {
  set_time_limit(120s)
  linked = `{"current":"drover"}`
  link = link_with(linked)
  cases: List<(Text?, Bool)> = [
    (none, false),
    (`{"current":"barley"}`, false),
    (json.encode(json.decode<Choices>(linked)), false),
    (json.encode(json.decode<Choices>(linked).with_ids_from(7)), false),
    (json.encode(json.decode<Choices>(linked)).replace("Home", "Yard"), true),
    (`{}`, true),
    (`{"current":"drover","likeness":"broad"}`, true),
    (`{"current":"drover","needs":{"rust":7}}`, true),
    (`{"current":"drover","finalists":["quern"]}`, true),
  ]
  is_heard = each(true, false)
  tab = open_tab("/")
  for (own, asks) in cases {
    tab.visit(link)
    tab.store(:local, "choices", own.map(it => it[..]), is_heard: is_heard)
    tab.click("Save it as mine")
    expect tab.is_visible(css("dialog")) == asks
    if asks {
      expect tab.stored(:local, "choices") == own
      tab.click("Replace it")
    }

    expect saved_choices(tab).with_ids_from(0) == json.decode<Choices>(linked)
    expect tab.is_visible("Ranked against Drover") and not tab.is_visible(css(".notice"))
  }
}

test "a farm that another tab saves while the question is open gets its own question" {
  friend = clay_farmer_at(sandy_link())
  friend.click("Save it as mine")
  other = open_tab("/", browser: "friend")
  other.click("Clay loam")
  friend.click("Replace it")
  expect friend.has_text(
    css("dialog"),
    "Yours has Home (20 ha, clay loam, sown Oct 15), with 600 mm",
  )
  expect other.attribute("Clay loam", "aria-pressed") == "true"
  friend.click("Replace it")
  expect other.attribute("Sand", "aria-pressed") == "true"
}

test "a failed save doesn't make the example count as a saved farm" {
  friend = open_tab(sandy_link(), browser: "friend")
  friend.set_storage_full(true)
  friend.click("Save it as mine")
  friend.set_storage_full(false)
  friend.click("Save it as mine")
  expect not friend.is_visible(css("dialog")) and friend.address() == "/"
}

test "the question names each field that would go" {
  tab = open_saved(four_fields())
  tab.visit(link_with(`{}`))
  tab.click("Save it as mine")
  expect tab.has_text(
    css("dialog"),
    "Home (20 ha, loam, sown Oct 15), Heath (25 ha, sand, sown Nov 5), Brook (40 ha, clay, sown Oct 25) and Church (30 ha, loam, sown Oct 20)",
  )
}

test "a linked farm's fields can be changed without saving them, and then kept" {
  tab = open_tab(link_to(four_fields()))
  tab.click("Remove Home")
  tab.click("Remove it")
  tab.click("Add a field")
  tab.type("Field name", `Pré & "Co" #1+2%`)
  choose(tab, "Brook")
  tab.reload()
  expect tab.stored(:local, "choices") is none

  tab.click("Save it as mine")
  expect tab.value("Field name") == "Brook"
  expect saved_fields(tab) == [
    "Heath 25 sand Nov 5",
    "Brook 40 clay Oct 25",
    "Church 30 loam Oct 20",
    `Pré & "Co" #1+2% 25 sand Nov 5`,
  ]
}

test "a yes about one's own field never removes one from a farm that has replaced it" {
  tab = open_tab("/")
  tab.click("Add a field")
  choose(tab, "Home")
  tab.click("Remove Home")

  other = open_tab(link_to(four_fields()))
  other.click("Save it as mine")
  other.click("Replace it")
  tab.click("Remove it")
  expect saved_choices(tab).looks_like(four_fields())
}

test "a link with nine fields, or with none, is said to be unreadable" {
  count = each(0, 8, 9)
  strips = List.filled_by(
    count,
    i => json.fill(`{"id":?,"name":?,"area":5,"soil":"sand","sown":0}`, i, "Strip {i}"),
  )
  choices = `{"stet_version":2,"fields":[` + strips.join(",") + "]}"
  expect open_tab(link_with(choices)).has_text(css(".notice"), "That link couldn't be read")
    == (count != 8)
}
