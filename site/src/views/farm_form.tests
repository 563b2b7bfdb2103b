import test_tabs { BrowserTab, css }
import ../samples { four_fields }
import ./steps { four_fields_plan, open_on_phone, plan_of, saved_fields }

with test_tabs

const rain = "Rain in a usual year"
const sowing = "Sowing time"

fn page_top(tab: BrowserTab) -> F64 { tab.bounding_box(css(".masthead")).y }

test "a swipe up from a slider's track scrolls the page, and leaves the farm alone" {
  set_time_limit(120s)
  tab = open_on_phone(four_fields())
  slider = each(rain, sowing)
  (x, top) = (300.0 - tab.bounding_box(slider).x, page_top(tab))
  tab.finger_down(slider, x, 12.0)
  tab.finger_move(slider, x, -188.0)
  tab.finger_up()
  expect page_top(tab) < top - 100.0
  for _ in 0..2 {
    expect tab.value(rain) == "600" and saved_fields(tab)[0] == "Home 20 loam Oct 15"
    expect plan_of(tab) == four_fields_plan
    tab.reload()
  }
}
