import test_tabs { css, in_row, open_tab }

with test_tabs

test "the first visit ranks the varieties for an example farm" {
  tab = open_tab("/")
  expect tab.texts(css(".ranked .name"))[..3] == ["Goldspur", "Fieldfare", "Drover"]
  expect tab.texts(css(".ranked .spread"))[..3] == ["+0.54", "+0.43", "+0.28"]
  expect tab.texts(css(".ranked .traits"))[0] == "80 cm · Late · Rust 4 · Septoria 6 · Fusarium 5"
  expect tab.texts(css(".unranked .name")) == ["Nightjar"]
  expect tab.texts(in_row("Nightjar", css(".no-rank"))) == ["None"]
}

test "sorting by another column leaves each variety its rank" {
  tab = open_tab("/")
  tab.click(css(".ranked th button", text: "Variety"))
  expect tab.texts(css(".ranked .name"))[0] == "Amberley"
  expect tab.texts(in_row("Goldspur", css(".rank"))) == ["1"]
}

test "each column sorts by its own figure" {
  tab = open_tab("/")
  (column, lowest): (Str, List<Text>) = each(
    ("Average gain, t/ha", ["Quern", "Redshank"]),
    ("Won–tied–lost", ["Quern", "Redshank"]),
    ("Trials", ["Thistledown", "Sunspire"]),
    ("Driest years", ["Brackwater", "Redshank"]),
  )
  tab.click(css(".ranked th button", text: column))
  expect tab.texts(css(".ranked .name"))[..2] == lowest
}

test "records sort by wins less losses, as a share of the trials, in either direction" {
  tab = open_tab("/")
  worst_first: List<Text> = [
    "0–2–20", "3–1–13", "1–1–4", "2–5–8", "4–7–13", "8–3–17", "4–11–10", "6–8–11", "6–4–5", "4–2–3",
    "11–3–7", "12–3–6", "12–7–4", "14–6–3", "16–3–1", "9–1–0",
  ]
  for order in [worst_first, worst_first.reversed()] {
    tab.click(css(".ranked th button", text: "Won–tied–lost"))
    expect tab.texts(css(".ranked .tally")) == order
  }
}
