import test_tabs { css, open_tab }
import ../varieties { Variety }
import ./steps { link_with, open_farm }

with test_tabs

test "a variety's name opens the trials behind its figures" {
  tab = open_tab("/")
  tab.click("Thistledown")
  expect tab.has_text(
    css(".summary"),
    "−0.01 t/ha on average in 6 shared trials: 1 won, 1 tied and 4 lost.",
  )
  expect tab.texts(css("dialog th"))[3..5] == ["Thistledown", "Bellwether"]
  expect tab.texts(css("dialog tbody tr:has(.gain)")) == [
    "2015 Long Acre −0.17 8.21 8.38 Loss 545 mm",
    "2015 Home Farm −0.14 9.05 9.19 Loss 812 mm",
    "2016 Abbots Grange +0.69 8.04 7.35 Win 655 mm",
    "2016 Millfield −0.10 8.28 8.38 Tie 803 mm",
    "2017 Orchard Leys −0.16 8.11 8.27 Loss 573 mm",
    "2018 Long Acre −0.20 7.14 7.34 Loss 379 mm",
  ]
  expect tab.texts(css("dialog .dry-year")) == ["2018"]
  tab.press("escape")
  expect not tab.is_visible(css("dialog")) and tab.is_focused("Thistledown")
}

test "the chart puts a trial over its year, at the height of its gain" {
  tab = open_tab("/")
  tab.click("Thistledown")
  expect tab.texts(css(".year-chart .year"))[..3] == ["’18", "’22", "’20"]
  expect tab.texts(css(".scale text")) == ["+1.00", "0.00", "−1.00"]
  expect tab.count(css(".year-chart circle")) == 6

  // Zero is at 88 pixels and a tonne is 64, so a loss of 0.20 is at 100.8.
  in_drought = css(`circle.loss[data-tip$="2018: −0.20 t/ha"]`)
  expect tab.attribute(in_drought, "cy") == "100.8"
  (dot, label) = (tab.bounding_box(in_drought), tab.bounding_box(css(".year", text: "’18")))
  expect (dot.x + dot.width / 2.0 - label.x - label.width / 2.0).abs() < 15.0
  expect dot.overlaps(tab.bounding_box(css(".drought")))
}

test "two varieties that never met have nothing to show" {
  tab = open_farm("Loam", 600, 25, "Thistledown")
  expect tab.is_visible("No shared trials")
  tab.click("Sunspire")
  expect tab.is_visible("These two never grew side by side in a trial like yours.")
  tab.click("Close dialog")
  expect not tab.is_visible(css("dialog"))
}

test "five shared trials bring no warning, and two do" {
  warning = "That's too few trials for a rank, so it may be luck."
  tab = open_farm("Loam", 600, 25, "Goldspur")
  tab.click("Drover")
  expect tab.has_text(css(".summary"), "in 5 shared trials") and not tab.is_visible(warning)
  tab.click("Close dialog")
  tab.type("The wheat you grow now", "Bellwether")
  tab.click("Nightjar")
  expect tab.is_visible(warning)
}

// Quern lost all six of its trials beside Goldspur, the worst by 1.67 t/ha.
test "the chart's scale has room for the worst loss" {
  tab = open_farm("Loam", 600, 25, "Goldspur")
  tab.click("Quern")
  expect tab.texts(css(".scale text")) == ["+2.00", "0.00", "−2.00"]
}

test "a variety's trials close when another tab makes it the current wheat, and stay closed" {
  (tab, other) = (open_tab("/"), open_tab("/"))
  tab.click("Drover")
  expect tab.is_visible("Drover beside Bellwether")
  always(
    () => not tab.is_visible("Drover beside Drover"),
    () => other.type("The wheat you grow now", "Drover"),
  )
  expect not tab.is_visible(css("dialog"))
  other.type("The wheat you grow now", "Bellwether")
  expect tab.is_visible("Ranked against Bellwether") and not tab.is_visible(css("dialog"))
}

// The ways that the current wheat can change behind an open dialog.
type Cause = other_tab | other_tab_while_hidden | back_button

test "however the wheat changes, open trials follow it, or close for good if they're its own" {
  set_time_limit(120s)
  cause = each(Cause.other_tab, :other_tab_while_hidden, :back_button)
  (opened, wheat) = each((Variety.drover, Variety.drover), (:quern, :quern), (:quern, :drover))
  choices = `{"current":"` + "{wheat.name}" + `"}`
  link = link_with(choices)
  tab = open_tab(if cause == :back_button { link } else { "/" })
  if cause == :back_button { tab.click("Back to mine") }
  other = open_tab("/")
  tab.click(opened.label)
  if cause == :other_tab_while_hidden { tab.hide() }

  for current in [wheat, :bellwether] {
    match cause {
      :back_button => if current == wheat { tab.back() } else { tab.forward() }
      else => other.type("The wheat you grow now", current.label)
    }

    titles: List<Text> = if opened == wheat {
      []
    } else {
      ["{opened.label} beside {current.label}"]
    }

    expect tab.texts(css("dialog h2")) == titles
  }
}
