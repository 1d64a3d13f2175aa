import test_tabs { BrowserTab, css }
import ../browsing { open_at_width }
import ../example

with test_tabs

const slider = "Time shown on the map"

fn day_shown(tab: BrowserTab) -> Text { tab.texts(css(".controls .now"))[0].cut(',').0 }

test "on a phone, a finger drags the slider from the first day to the last" {
  set_time_limit(120s)
  tab = open_at_width(example.plan(), each(320, 360, 390, 500), means: :finger)
  box = tab.bounding_box(slider)
  expect box.width >= 200.0

  tab.finger_down(slider, 2.0, box.height / 2.0)
  tab.finger_move(slider, 0.0, box.height / 2.0)
  expect day_shown(tab) == "Mon 18 Sep"
  tab.finger_move(slider, box.width, box.height / 2.0)
  tab.finger_up()
  expect day_shown(tab) == "Thu 5 Oct"
}
