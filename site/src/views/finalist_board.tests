import test_tabs { BrowserTab, css, open_tab, role }
import ../samples { four_fields }
import ./steps { choose, compare_leaders, open_farm, open_saved }

with test_tabs

fn open_finalists(names: [Str]) -> BrowserTab {
  tab = open_tab("/")
  for name in names { tab.click("Make {name} a finalist") }
  tab.click("Compare finalists")
  tab
}

fn card(tab: BrowserTab, variety: Str, part: Str) -> List<Text> {
  tab.texts(css("[data-variety={variety}] {part}"))
}

test "each finalist's card has its figures, and the best of each is marked" {
  tab = open_finalists(["Goldspur", "Fieldfare", "Drover"])
  expect tab.is_focused("Finalists (3)")
  expect tab.texts(css(".place")) == ["Rank 1 of 16", "Rank 2 of 16", "Rank 3 of 16"]
  expect card(tab, "goldspur", ".figures dd") == ["+0.54", "9–1–0", "No trials", "+0.03"]
  expect card(tab, "fieldfare", ".figures dd") == ["+0.43", "16–3–1", "+0.25 in 3 trials", "−0.37"]
  expect card(tab, "drover", ".figures dd") == ["+0.28", "14–6–3", "+0.53 in 6 trials", "−0.28"]
  expect card(tab, "goldspur", "dt:has(.best)") == ["Average gain Best", "Won–tied–lost Best"]
  expect card(tab, "fieldfare", ".best").is_empty()
  expect card(tab, "drover", "dt:has(.best)") == ["Driest years Best"]
  expect card(tab, "drover", ".resistances dd") == ["7 (yours 5)", "5 (yours 5)", "6 (yours 6)"]
  expect tab.count(css("[data-variety=drover] .filled")) == 18
  expect tab.count(css("[data-variety=drover] .plot circle")) == 23
  expect tab.has_text(css(".legend"), "The driest years were 2018, 2020 and 2022.")
}

test "finalists meet each other in the trials that they shared" {
  tab = open_finalists(["Goldspur", "Drover", "Fieldfare"])
  expect tab.texts(css(".matchups li")) == [
    "Goldspur averaged 0.06 t/ha more than Drover in 5 trials. It won 3, tied 1 and lost 1.",
    "Goldspur averaged the same as Fieldfare in 9 trials. It won 4, tied 1 and lost 4.",
    "Drover averaged 0.08 t/ha less than Fieldfare in 13 trials. It won 5, tied 2 and lost 6.",
  ]
}

test "a finalist with too few trials has no rank, and can't be the best" {
  tab = open_finalists(["Nightjar", "Drover", "Quern"])
  expect card(tab, "nightjar", ".place") == ["Too few trials to rank"]
  expect card(tab, "nightjar", ".best").is_empty() and card(tab, "drover", ".best").size == 3
  expect tab.texts(css(".matchups li"))[0]
    == "Nightjar and Drover shared 0 trials, which is too few to say."
}

test "a fourth finalist has to wait for a free place" {
  tab = open_finalists(["Goldspur", "Fieldfare", "Drover"])
  tab.click("Ranking")
  expect tab.is_disabled("Make Quern a finalist")
  tab.click("Make Drover a finalist")
  tab.click("Make Quern a finalist")
  tab.reload()
  expect tab.texts(css(".tray b")) == ["Goldspur, Fieldfare and Quern"]
}

test "a finalist stays when a filter hides it, and goes when it becomes the current wheat" {
  tab = open_finalists(["Goldspur", "Drover"])
  tab.click("Ranking")
  tab.type("Ripening", "Early")
  tab.click("Compare finalists")
  expect tab.texts(css(".place")) == ["Fails your filters", "Rank 1 of 5"]
  tab.type("The wheat you grow now", "Drover")
  expect tab.texts(css(".finalist h3")) == ["Goldspur"]
  expect card(tab, "goldspur", ".large") == ["+0.06"]
}

test "with no finalists, the leaders are offered" {
  tab = open_finalists(["Quern"])
  tab.click("Remove Quern")
  tab.click("Compare the leaders")
  expect tab.texts(css(".finalist h3")) == ["Goldspur", "Fieldfare", "Drover"]
  tab.click("See Drover's trials")
  expect tab.is_visible(role(:dialog, "Drover beside Bellwether"))
}

test "the finalists stay when another field is chosen, and get its figures" {
  tab = open_saved(four_fields())
  choose(tab, "Brook")
  compare_leaders(tab)
  expect tab.texts(css(".finalist h3")) == ["Marlpit", "Goldspur", "Wainwright"]
  choose(tab, "Heath")
  expect tab.texts(css(".finalist h3")) == ["Marlpit", "Goldspur", "Wainwright"]
  expect tab.texts(css(".place")) == ["Rank 13 of 16", "Rank 8 of 16", "Rank 8 of 16"]
  expect tab.texts(css(".finalist .large")) == ["−0.34", "+0.02", "+0.02"]
}

test "the stalks are drawn to the two varieties' heights" {
  tab = open_finalists(["Quern"])
  heights = tab.bounding_boxes(css(".finalist .stalk")).map(box => box.height)
  expect (heights[1] / heights[0] - 108.0 / 92.0).abs() < 0.02
}

test "the leaders are only those that are ranked and pass the filters" {
  tab = open_tab("/")
  tab.type("Yellow rust", "9 only")
  expect tab.texts(css(".unranked .name")) == ["Nightjar"]
  compare_leaders(tab)
  expect tab.texts(css(".finalist h3")) == ["Larkrise", "Dunnock"]
}

test "tabs that change the finalists together keep one another's picks" {
  tabs = [open_tab("/"), open_tab("/"), open_tab("/")]
  for i, name in ["Quern", "Drover", "Marlpit"] { tabs[i].click("Make {name} a finalist") }
  expect tabs.all(tab => tab.is_disabled("Make Dunnock a finalist"))

  tabs[0].type("The wheat you grow now", "Drover")
  tabs[1].click("Make Dunnock a finalist")
  tabs[2].click("Make Quern a finalist")
  tabs[0].click("Clay")
  tabs[1].type("Ripening", "Early")
  tabs[2].reload()
  for tab in tabs {
    expect tab.texts(css(".tray b")) == ["Marlpit and Dunnock"]
    expect tab.value("The wheat you grow now") == "drover" and tab.value("Ripening") == "early"
  }
}

test "a finalist that lost more than it won isn't marked Best over one that won more" {
  tab = open_farm("Sand", 650, 25, "Bellwether")
  for name in ["Brackwater", "Wainwright"] { tab.click("Make {name} a finalist") }
  tab.click("Compare finalists")
  expect tab.texts(css(".finalist .tally")) == ["7–0–12", "7–8–6"]
  expect not card(tab, "brackwater", "dt").has("Won–tied–lost Best")
  expect card(tab, "wainwright", "dt").has("Won–tied–lost Best")
}

// Nightjar is 85 cm tall.
test "a finalist with too few trials still says that it fails the filters" {
  tab = open_finalists(["Nightjar"])
  tab.click("Ranking")
  tab.type("Height", "Up to 80 cm")
  tab.click("Compare finalists")
  expect tab.texts(css(".place")) == ["Fails your filters, with too few trials to rank"]
}

test "a finalist that fails the filters can still be the best, and says that it fails them" {
  tab = open_finalists(["Goldspur", "Drover"])
  tab.click("Ranking")
  tab.type("Ripening", "Early")
  tab.click("Compare finalists")
  expect card(tab, "goldspur", ".place") == ["Fails your filters"]
  expect card(tab, "goldspur", "dt:has(.best)") == ["Average gain Best", "Won–tied–lost Best"]
}
