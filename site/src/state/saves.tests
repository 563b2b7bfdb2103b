import test_tabs { css, open_tab }

with test_tabs

test "the farm is remembered, and another tab follows it" {
  (tab, other) = (open_tab("/"), open_tab("/"))
  tab.click("Sand")
  other.type("Sowing time", "55")
  tab.reload()
  expect tab.attribute("Sand", "aria-pressed") == "true"
  expect tab.is_visible("Nov 14")
  expect other.texts(css("td .name")) == tab.texts(css("td .name"))
}

test "saved choices that can't be read give way to the example, and the page says so" {
  tab = open_tab("/")
  expect not tab.is_visible(css(".notice"))
  tab.store(:local, "choices", `{"current":"barley"}`)
  tab.reload()
  expect tab.is_visible("Ranked against Bellwether")
  expect tab.has_text(css(".notice"), "Your saved farm couldn't be read")
  tab.click("Clay")
  expect not tab.is_visible(css(".notice"))
}

test "a tab that hasn't yet heard of a new sowing time doesn't undo it" {
  tab = open_tab("/")
  tab.store(:local, "choices", `{"farm":{"soil":"loam","rain":600,"sown":55}}`, is_heard: false)
  tab.click("Sand")
  tab.reload()
  expect tab.attribute("Sand", "aria-pressed") == "true" and tab.value("Sowing time") == "55"
}
