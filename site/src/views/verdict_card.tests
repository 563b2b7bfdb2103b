import test_tabs { css, open_tab }
import ./steps { compare_leaders, open_farm }

with test_tabs

test "the verdict names the leader, and says what isn't known about it" {
  tab = open_tab("/")
  expect tab.texts(css(".answer > *")) == [
    "Goldspur leads",
    "+0.54 t/ha over Bellwether",
    "That's the average of 10 trials side by side, in 4 different years. It won 9, tied 1 and lost 0. But too few were in dry years to say how it takes a drought.",
    "The fallback is Fieldfare: +0.43 t/ha in 20 trials, and +0.25 in the driest years.",
  ]
  expect tab.texts(css(".verdict li")) == [
    "Of those with a rank and 3 or more trials in the driest years, Drover gained the most there: +0.53 t/ha.",
    "Sunspire tops the published averages. Here it ranks 8 of 16.",
  ]
}

test "a leader gets a warning if it lost in the dry years, and none if it won" {
  tab = open_farm("Clay", 600, 25, "Fieldfare")
  expect tab.has_text(
    css(".answer"),
    "won 7, tied 1 and lost 4. But it fell 0.12 t/ha behind in the driest years.",
  )
  other = open_farm("Sand", 450, 0, "Bellwether")
  expect other.is_visible("Drover leads") and not other.has_text(css(".answer"), "But")
}

test "a shared first place is mentioned" {
  tab = open_farm("Sand", 500, 60, "Bellwether")
  expect tab.is_visible("Larkrise leads")
  expect tab.has_text(css(".answer"), "It shares first place with Candlemas.")
}

test "a family that already grows the best wheat is told to keep it" {
  expect open_farm("Sand", 450, 25, "Fieldfare").is_visible("Stay with Fieldfare")
}

test "with too few trials, nothing is ranked and a broad match is offered" {
  tab = open_farm("Sand", 450, 0, "Nightjar")
  expect tab.is_visible("Too few trials to say")
  expect tab.count(css(".rank")) == 0 and tab.count(css(".unranked .name")) == 17
  tab.click("Try a broad match")
  expect tab.attribute("Broad", "aria-pressed") == "true"
}

test "a broad match isn't offered when the match is already broad" {
  tab = open_farm("Sand", 450, 0, "Nightjar")
  tab.click("Broad")
  expect tab.is_visible("Your farm resembles 28 of 480 trials")
  expect tab.is_visible("Too few trials to say") and not tab.is_visible("Try a broad match")
  expect tab.count(css(".rank")) == 0 and tab.count(css(".unranked .name")) == 17
}

test "a verdict that rests on only some of the varieties says so" {
  tab = open_farm("Sand", 480, 25, "Bellwether")
  tab.click("Close")
  tab.type("Yellow rust", "7 or better")
  expect tab.is_visible("Corncrake leads")
  expect tab.texts(css(".verdict li"))
    == ["5 more varieties have too few trials to rank, and one of those could be better."]
  tab.click("Drover")
  expect tab.is_visible("That's too few trials for a rank, so it may be luck.")
}

// Marlpit averaged −0.10 t/ha in the driest years on the first farm, and −0.11 on the second.
test "a leader that only tied in the dry years gets no warning" {
  tab = open_farm("Clay", 700, 30, "Fieldfare")
  expect tab.is_visible("Marlpit leads") and not tab.has_text(css(".answer"), "But")
  tab.type("Rain in a usual year", "650")
  expect tab.has_text(css(".answer"), "But it fell 0.11 t/ha behind in the driest years.")
}

// Bellwether scores 5 against yellow rust.
test "a family isn't told to stay with a wheat that fails its own filters" {
  tab = open_farm("Loam", 900, 30, "Bellwether")
  tab.type("Yellow rust", "9 only")
  expect not tab.is_visible("Stay with Bellwether")
  expect tab.has_text(css(".answer"), "fails your filters")
}

test "varieties that did equally well in the driest years are all named" {
  tab = open_farm("Sand", 600, 30, "Bellwether")
  expect tab.texts(css(".ranked .dry")).count(it => it.starts_with("+0.73 ")) == 2
  expect tab.texts(css(".verdict li"))[0].contains("Drover and Larkrise gained the most")
}

// Drover is ranked, and gained more than Larkrise in the dry trials that it had.
test "the best in dry years isn't said to beat a variety that has no figure for them" {
  tab = open_farm("Sand", 500, 35, "Bellwether")
  expect tab.texts(css(".ranked tr:has(.name) .dry")).has("Only 2 trials")
  expect tab.texts(css(".verdict li"))[0]
    == "Of those with a rank and 3 or more trials in the driest years, Larkrise gained the most there: +0.92 t/ha."
}

test "of two equal leaders, the one with more shared trials comes first everywhere" {
  tab = open_farm("Sand", 650, 30, "Bellwether")
  expect tab.texts(css(".ranked .name"))[..2] == ["Fieldfare", "Drover"]
  expect tab.texts(css(".ranked .spread"))[..2] == ["+0.48", "+0.48"]
  expect tab.texts(css(".ranked .shared"))[..2] == ["24", "17"]
  expect tab.texts(css(".ranked .rank"))[..3] == ["1", "1", "3"]
  expect tab.is_visible("Fieldfare leads")
  expect tab.has_text(css(".answer"), "It shares first place with Drover.")
  compare_leaders(tab)
  expect tab.texts(css(".finalist h3")) == ["Fieldfare", "Drover", "Corncrake"]
}

test "a leader that was tried in just one year has that year named" {
  tab = open_tab("/")
  tab.click("Broad")
  expect tab.texts(css(".answer > *"))[..2] == ["Nightjar leads", "+0.49 t/ha over Bellwether"]
  expect tab.has_text(css(".answer"), "the average of 7 trials side by side, all in 2026.")
  expect tab.texts(css(".fallback"))
    == ["The fallback is Fieldfare: +0.48 t/ha in 99 trials, and +0.54 in the driest years."]
}

test "a leader that fell behind in the driest years comes with a fallback" {
  tab = open_farm("Sand", 750, 10, "Larkrise")
  expect tab.texts(css(".answer > *"))[..2] == ["Dunnock leads", "+0.26 t/ha over Larkrise"]
  expect tab.has_text(css(".answer"), "But it fell 0.28 t/ha behind in the driest years.")
  expect tab.texts(css(".fallback"))
    == ["The fallback is Corncrake: +0.23 t/ha in 8 trials, and +0.32 in the driest years."]
}

test "a wheat that beat the leader is named, and is the fallback, unless it fails the filters" {
  tab = open_farm("Loam", 550, 20, "Bellwether")
  expect tab.texts(css(".answer > *"))[..2] == ["Goldspur leads", "+0.44 t/ha over Bellwether"]
  expect tab.has_text(css(".answer"), "of 10 trials side by side, in 5 different years.")
  expect tab.texts(css(".answer > *"))[3..] == [
    "The fallback is Fieldfare: +0.39 t/ha in 17 trials, and +0.39 in the driest years.",
    "Head to head, Fieldfare beat Goldspur by 0.14 t/ha in 8 trials.",
  ]
  tab.type("Ripening", "Late")
  expect tab.is_visible("Goldspur leads") and tab.count(css(".answer > *")) == 3
}

test "all that beat the leader are named, in the list's order" {
  tab = open_farm("Clay loam", 800, 25, "Bellwether")
  expect tab.texts(css(".answer > *"))[..2] == ["Fieldfare leads", "+0.43 t/ha over Bellwether"]
  expect tab.has_text(css(".answer"), "of 17 trials side by side, in 8 different years.")
  expect tab.texts(css(".ranked .dry"))[0].starts_with("+0.94 ")
  expect tab.texts(css(".answer > *"))[3..] == [
    "Head to head, Redshank beat Fieldfare by 0.15 t/ha in 7 trials. Dunnock beat it by 0.25 t/ha in 5 trials.",
  ]
}

// Fieldfare and Nightjar both ripen mid-season, and only Nightjar scores 9 against yellow rust.
test "a promising newcomer is named when nothing leads, unless it fails the filters" {
  promise = "Nightjar averaged +0.12 t/ha in just 2 trials, which may be luck."
  tab = open_farm("Loam", 600, 25, "Fieldfare")
  expect tab.is_visible("Stay with Fieldfare") and tab.texts(css(".newcomer")) == [promise]
  expect tab.texts(css(".unranked .name")).has("Nightjar")
  tab.type("Yellow rust", "9 only")
  expect tab.is_visible("No gain within your filters") and tab.texts(css(".newcomer")) == [promise]
  tab.click("Clear filters")
  tab.type("Ripening", "Early")
  expect tab.is_visible("No gain within your filters")
  expect not tab.has_text(css(".verdict"), "Nightjar")
}

// Without filters, no setting of the farm form has more than these eight.
test "with many rivals on a phone, the headline and its gain still come first" {
  tab = open_farm("Sand", 790, 7, "Sunspire")
  tab.click("Broad")
  tab.resize(340, 800)
  expect tab.count(css(".rivals b")) == 8
  boxes = tab.bounding_boxes(css(".answer > *"))
  expect boxes == boxes.sorted_by(box => box.y)
  expect tab.is_visible(css(".answer > :nth-child(2) .figure"))
  expect tab.texts(css(".answer > *"))[0].ends_with(" leads")
  expect not tab.overflows_horizontally(css(".verdict"))
}
