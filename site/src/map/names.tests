import json
import test_tabs { BrowserTab, css, wait }
import ../browsing { Means, ask_about, expect_apart, open_at_width }
import ../example
import ../rules/fixtures { launch }
import ../rules/legs { Boat }
import ../rules/random_plans { random_plan }
import ../rules/still_river { crowded_plan }

with test_tabs

// Letters of 12px are about 14px from top to bottom.
fn expect_readable(tab: BrowserTab) {
  boxes = tab.bounding_boxes(css(".river-map text"))
  expect not boxes.is_empty() and boxes.all(box => 13.0 <= box.height <= 18.0)
  expect_apart(
    tab,
    ".river-map :is(.base, .landing, .sandbank) text, .boat rect",
    ".landing circle, .base path",
  )
}

test "the map has room for four long names in a row" {
  set_time_limit(120s)
  tab = open_at_width(crowded_plan(), each(1280, 390))
  expect tab.texts(css(".landing")) == crowded_plan().river.landings.map(it => Text(it.name))
  expect_readable(tab)
}

test "the map's names stay readable and apart, at any width, zoom and time" {
  set_time_limit(120s)
  tab = open_at_width(example.plan(), 1280)
  for seed in 0..4 {
    for width in [390, 1280] {
      tab.resize(width, 1400)
      for button in ["Zoom in", "Show all"] {
        tab.click(button)
        wait(1s)
        expect_readable(tab)
      }
    }

    var plan = random_plan(u64(seed))
    for edit landing in plan.river.landings { landing.name = "Nossa Senhora de Fátima" }

    tab.store(:local, "plan", json.encode(plan))
    tab.click(css(".day.vote"))
  }
}

test "a name that the map has no room for is given to a pointer, a finger or the keys" {
  set_time_limit(120s)
  var plan = crowded_plan()
  for id in 2..=30 { plan.boats.push(Boat { ..launch, id, name: "Boat {id}" }) }

  means = each(Means.pointer, Means.finger, Means.keys)
  tab = open_at_width(plan, 390, means: means)
  tab.click("Show all")
  wait(1s)
  expect_readable(tab)
  shown = tab.texts(css(".river-map text"))
  hidden = plan.river.landings.filter(it => not shown.has(it.name))
  expect not hidden.is_empty() and not shown.has("Boat 30")
  for landing in hidden {
    expect ask_about(tab, css(".landing[aria-label='{landing.name}']"), means) == [landing.name]
  }

  expect ask_about(tab, css(".boat:last-child"), means)[0].ends_with("Boat 29, Boat 30 at Base")
}

test "the map follows the keys to a name that's outside its frame" {
  var plan = crowded_plan()
  plan.river.landings[3].name = "Nossa Senhora de Fátima ".repeat(8).trim()
  tab = open_at_width(plan, 390)
  (frame, last) = (tab.bounding_box(css(".scene")), css(".landing[tabindex] circle"))
  expect not tab.bounding_box(last).overlaps(frame)
  expect ask_about(tab, css(".landing[tabindex]"), :keys) == [plan.river.landings[3].name]
  expect tab.bounding_box(last).overlaps(frame) and tab.bounding_box("Zoom in").overlaps(frame)
}
