import test_tabs { css, in_row, open_tab }

with test_tabs

// Nightjar's two trials gained 0.45 and 0.97. The strip has zero at 90, and 1.50 t/ha is 85 more.
test "a strip has a dot at each trial's gain, and a mark at their average" {
  tab = open_tab("/")
  expect tab.count(css(".unranked .dot.win")) == 2
  expect tab.count(css(`.unranked .dot[cx="115.5"]`)) == 1
  expect tab.count(css(`.unranked .dot[cx^="144.9"]`)) == 1
  expect tab.count(css(`.unranked .average[x1^="130.2"]`)) == 1
}

test "a bar is divided as the wins, ties and losses are" {
  tab = open_tab("/")
  widths = tab.bounding_boxes(in_row("Drover", css(".bar i"))).map(box => box.width)
  expect widths.map(width => (23.0 * width / widths.sum()).round()) == [14.0, 6.0, 3.0]
}
