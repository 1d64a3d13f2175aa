import json
import test_tabs { BrowserTab, css, wait }
import ../browsing { expect_apart, open_at_width }
import ../example { october }
import ../rules/fixtures { at }
import ../rules/random_plans { random_plan, random_plan_with_votes }
import ../rules/still_river { crowded_plan, launch_trip, still_plan, village }

with test_tabs

fn expect_clear(tab: BrowserTab) {
  expect_apart(tab, ".plot .tag", ".plot :is(.handle, .call, .hand-in, .latest, .stuck-label)")
}

test "crowded stops are all named, clear of each other and of the handles" {
  set_time_limit(120s)
  tab = open_at_width(crowded_plan(), each(1280, 390))
  expect tab.texts(css(".call-name")) == crowded_plan().river.landings.map(it => Text(it.name))
  expect_clear(tab)
}

test "no name covers anything on any trip's row, as the window changes" {
  set_time_limit(120s)
  tab = open_at_width(example.plan(), 1280)
  for seed in 0..20 {
    var plan = if seed < 12 { random_plan(u64(seed)) } else { random_plan_with_votes(u64(seed)) }
    for i, edit landing in plan.river.landings {
      landing.name = "Nossa Senhora de Fátima"[..i * 3 + 2]
    }

    tab.store(:local, "plan", json.encode(plan))
    for width in [390, 1280] {
      tab.resize(width, 1400)
      wait(100ms)
      expect tab.count(css(".call-name")) > 0 or tab.count(css(".call")) == 0
      expect_clear(tab)
    }
  }
}

test "late deliveries are all marked, even where there's no room for their names" {
  var plan = still_plan([])
  plan.river.landings = List.filled_by(14, index => village("Santa Rita do Mamirauá", index, 3))
  plan.trips.push(launch_trip(1, at(october(5), 6), List.filled_by(14, index => (index + 1, 0))))
  for place in 1..=14 { plan.carriers[place] = 1 }

  tab = open_at_width(plan, 1280)
  expect_clear(tab)
  expect 0 < tab.count(css(".call-name")) < 14
  expect tab.texts(css(".call-name")).all(text => text.ends_with("late"))
  expect tab.count(css(".call[data-fate=late]")) == 14 and tab.count(css(".handle.late")) == 14
}
