import test_tabs { css, open_tab }

with test_tabs

test "the page states its rules" {
  tab = open_tab("/")
  expect tab.has_text(css(".method"), "a gap of up to 0.10 is a tie")
  expect tab.has_text(css(".method"), "A rank takes 5 shared trials")
}
