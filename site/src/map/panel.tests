import test_tabs { BrowserTab, css }
import ../browsing { Means, open_at_width }
import ../example

with test_tabs

const slider = "Time shown on the map"

fn day_shown(tab: BrowserTab) -> Text { tab.texts(css(".controls .now"))[0].cut(',').0 }

test "on a phone, a finger drags the slider from the first day to the last" {
  set_time_limit(120s)
  tab = open_at_width(example.plan(), each(320, 360, 390, 500), means: :finger)
  box = tab.bounding_box(slider)
  expect box.width >= 200.0

  tab.finger_down(slider, 2.0, box.height / 2.0)
  tab.finger_move(slider, 0.0, box.height / 2.0)
  expect day_shown(tab) == "Mon 18 Sep"
  tab.finger_move(slider, box.width, box.height / 2.0)
  tab.finger_up()
  expect day_shown(tab) == "Thu 5 Oct"
}

// The map has what's left of its panel, whose height `.overview` sets in style.css. That's 288px
// beside the list of problems, 208px above it, and 190px where the line about the votes wraps.
// These allow about 10px less, for another font.
fn least_map_height(width: Int) -> F64 {
  if width > 960 { 278.0 } else if width >= 360 { 198.0 } else { 179.0 }
}

test "at any width, the slider, Play and the time have their room, and so has the map" {
  set_time_limit(120s)
  tab = open_at_width(example.plan(), 320, means: each(Means.finger, Means.pointer))
  for width in List.filled_by(43, step => 320 + step * 20) + [544, 545, 961, 1920] {
    tab.resize(width, 900)
    panel = tab.bounding_box(css(".map-panel"))
    boxes = tab.bounding_boxes(css(".scene, .controls > *"))
    expect boxes.size == 4 and boxes[0].height >= least_map_height(width)
    for index, box in boxes {
      expect panel.x <= box.x and box.x + box.width <= panel.x + panel.width
      expect box.y + box.height <= panel.y + panel.height
      expect boxes[..index].all(other => not other.overlaps(box))
    }

    expect (width, tab.bounding_box(slider).width >= 200.0) == (width, true)
    expect not tab.overflows_horizontally(css("html, .controls, .controls .now"))
  }
}
