import json
import test_tabs { BrowserTab, css, wait }
import ../browsing { expect_apart, open_at_width }
import ../example { october, september }
import ../rules/fixtures { at, set_shallows }
import ../rules/random_plans { random_plan, random_plan_with_votes }
import ../rules/still_river { crowded_plan, launch_trip, perto, still_plan, village }
import ../rules/stop { ordinary }

with test_tabs

fn expect_clear(tab: BrowserTab) {
  expect_apart(tab, ".plot .tag", ".plot :is(.handle, .call, .hand-in, .latest)")

  // These two are tags too, but are never left out.
  expect tab.count(css(".tag.latest-name")) == tab.count(css(".plot .latest"))
  expect tab.count(css(".tag.stuck-label")) == tab.count(css(".home.bad"))
}

test "crowded stops are all named, clear of each other and of the handles" {
  set_time_limit(120s)
  tab = open_at_width(crowded_plan(), each(1280, 390))
  expect tab.texts(css(".call-name")) == crowded_plan().river.landings.map(it => Text(it.name))
  expect_clear(tab)
}

test "no name covers anything on any trip's row, as the window changes" {
  set_time_limit(120s)
  tab = open_at_width(example.plan(), 1280)
  for seed in 0..20 {
    var plan = if seed < 12 { random_plan(u64(seed)) } else { random_plan_with_votes(u64(seed)) }
    for i, edit landing in plan.river.landings {
      landing.name = "Nossa Senhora de Fátima"[..i * 3 + 2]
    }

    tab.store(:local, "plan", json.encode(plan))
    for width in [390, 1280] {
      tab.resize(width, 1400)
      wait(100ms)
      expect tab.count(css(".call-name")) > 0 or tab.count(css(".call")) == 0
      expect_clear(tab)
    }
  }
}

test "late deliveries are all marked, even where there's no room for their names" {
  var plan = still_plan([])
  plan.river.landings = List.filled_by(14, index => village("Santa Rita do Mamirauá", index, 3))
  stops = plan.river.places().map(ordinary)
  plan.trips.push(launch_trip(1, at(october(5), 6), stops, stays: [0; 14]))
  for place in 1..=14 { plan.carriers[place] = 1 }

  tab = open_at_width(plan, 1280)
  expect_clear(tab)
  expect 0 < tab.count(css(".call-name")) < 14
  expect tab.texts(css(".call-name")).all(text => text.ends_with("late"))
  expect tab.count(css(".call[data-fate=late]")) == 14 and tab.count(css(".handle.late")) == 14
}

test "no handle covers the word for the latest departure, wherever the boat is dragged" {
  set_time_limit(120s)
  tab = open_at_width(
    still_plan([launch_trip(1, at(september(29), 13), [ordinary(perto)])]),
    each(1280, 390),
  )
  for _ in 0..4 {
    expect tab.texts(css(".latest-name")) == ["latest"]
    expect_clear(tab)
    tab.press_in("Departure of trip 1", "shift+right")
  }
}

test "a stay that lasts to the calendar's end doesn't cover the word for a stuck boat" {
  set_time_limit(120s)
  (stay, word) = each((17 * 24 - 4, "Trapped"), (500, "Stopped"))
  var plan = still_plan([launch_trip(1, at(september(18), 6), [ordinary(perto)], stays: [stay])])
  set_shallows(edit plan, perto, [(september(18), 70), (september(19), 60)])
  tab = open_at_width(plan, each(1280, 390))
  expect tab.texts(css(".stuck-label")) == [word]
  expect_clear(tab)
}
