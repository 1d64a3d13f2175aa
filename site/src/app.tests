import json
import test_tabs { BrowserTab, css, open_tab }
import ./browsing {
  headline, open_trip, open_with, pick, problem_titles, saved_plan, times, votes_back,
}
import ./example
import ./focus
import ./rules/fixtures { at, forecast, launch, plan_of, trip, week }
import ./rules/legs { Boat }
import ./rules/model
import ./rules/plan { Plan }
import ./rules/random_plans { random_plan, random_plan_with_votes }
import ./rules/river { Landing, Reach, River }
import ./rules/season { Season }
import ./rules/trip_edits
import ./words

with test_tabs

test "README.md's example goes from the first plan to all clear" {
  set_time_limit(120s)
  tab = open_tab("/")
  expect headline(tab) == "7 of 9 villages reached in time" and problem_titles(tab).size == 4

  tab.click(css(".problems button", showing: "Dona Flor is trapped at Santa Luzia"))
  tab.click("Leave at the latest")
  expect times(tab, 1)[..2] == ["Thu 21 Sep, 11:00", "Thu 28 Sep, 14:08"]

  tab.click(css(".problems button", showing: "Bom Jesus is reached too late"))
  expect tab.is_focused("Details of trip 3")
  tab.click("Leave at the latest")
  expect headline(tab) == "8 of 9 villages reached in time"
  expect problem_titles(tab).has("Bom Jesus's votes are uncollected")

  tab.click("Collect on the way home")
  expect votes_back(tab) == "Votes back in time from 8 of 9 villages"

  tab.click(css(".problems button", showing: "Ponta Alegre is missing its equipment"))
  pick(tab, "Trip for Ponta Alegre", "Trip 4, Andorinha")
  expect headline(tab) == "9 of 9 villages reached in time"
  expect problem_titles(tab) == ["Ponta Alegre's votes are uncollected"]

  pick(tab, "Collecting trip for Ponta Alegre", "Trip 4, Andorinha")
  expect tab.is_visible(
    "Every village has its equipment, all the votes are back in time, and every boat gets home."
  )
}

test "every tab fits a phone" {
  set_time_limit(120s)
  tab = open_tab("/")
  tab.resize(360, 740)
  tab.click("Details of trip 1")
  expect tab.bounding_box(css(".scene")).height > 150.0
  for section in focus.Section.all {
    tab.click(section.title)
    expect not tab.overflows_horizontally(css("html"))
  }
}

test "a row's buttons don't overlap on a phone" {
  tab = open_tab("/")
  tab.resize(360, 740)
  tab.click("River")
  expect not tab.bounding_box("Edit Boca do Arumã")
    .overlaps(tab.bounding_box("Remove Boca do Arumã"))
}

test "the page survives being clicked and typed in at random" {
  set_time_limit(5m)
  tab = open_tab("/")
  tab.click(each("Details of trip 1", "Deliveries", "River", "Boats"))
  tab.run_random_steps(30)
  expect tab.count(css(".verdict h2")) == 1
}

test "looking through any control's choices with the arrow keys leaves the plan as it was" {
  set_time_limit(120s)
  var plan = plan_of([trip(1, at(1, 9), [2]), trip(2, at(3, 9), [2], boat: 2)])
  for edit planned in plan.trips { planned.stops[0].stay = 5 }

  plan.season.due_day = 7
  trip_edits.give_votes_to(edit plan, 2, 2)
  tab = open_with(plan)
  (start, end) = each(("Details of trip 1", "Details of trip 2"), ("Deliveries", "Trip for Far"))
  tab.click(start)
  while not tab.is_focused(end) {
    tab.press("tab")
    for key in ["down", "down", "up", "up", "escape"] { tab.press(key) }

    expect saved_plan(tab).trips == plan.trips and saved_plan(tab) == plan
  }
}

test "a dialog that another tab has overtaken changes nothing, and says so" {
  set_time_limit(120s)
  (section, button, answer) = each(
    ("Boats", "Remove Launch", "Remove"),
    ("Boats", "Edit Launch", "Save"),
    ("River", "Remove Left", "Remove"),
    ("River", "Edit Left", "Save"),
  )
  tab = open_with(plan_of([trip(1, at(0, 6), [2])]))
  tab.click(section)
  tab.click(button)
  tab.store(:local, "plan", json.encode(example.plan()))
  tab.click(answer)
  expect saved_plan(tab) == example.plan()
  expect tab.has_text(css("body"), "was changed in another tab")
}

fn expect_to_show(tab: BrowserTab, plan: Plan) {
  logs = model.sail(plan)
  for log in logs {
    if plan.trip(log.trip)?.stops.is_empty() else true { continue }
    leaves = log.passages.first().map(first => words.moment(first.leaves)) else "Never"
    home = match log.passages.last() {
      some(last) if log.ending == :home => words.moment(last.arrives)
      else => if log.is_trapped { "Trapped" } else { "Doesn't finish" }
    }

    latest = model.working_hours(plan, log.trip).max().map(hour => words.moment(hour * 60))
    expect times(tab, log.trip) == [leaves, home, latest else "No time works"]
  }

  landed = logs.flat_map(log => log.handovers.map(((_, time)) => time))
  in_time = landed.count(time => time < plan.season.voting_day * 1440)
  villages = plan.river.landings.count(landing => landing.voters is not none)
  expect ["in-time", "late", "missing"].map(fate => tab.count(css(".tally [data-fate={fate}]")))
    == [in_time, landed.size - in_time, villages - landed.size]

  due = plan.season.due_day else return
  voted = logs.flat_map(log => log.handovers).filter(it => it.1 / 1440 < plan.season.voting_day)
  back = logs
    .flat_map(log => log.hand_ins)
    .count(((place, time)) => time / 1440 <= due and voted.any(it => it.0 == place))
  expect villages == 0 or votes_back(tab).contains("from {back} of {villages} village")
}

// Moving one trip can change another's latest departure, which the page mustn't keep from before.
test "the page shows what the slow model does, as each trip is moved by a day" {
  set_time_limit(120s)
  seed = u64(each(0..20))
  plan = if seed < 12 { random_plan(seed) } else { random_plan_with_votes(seed) }
  tab = open_with(plan)
  expect_to_show(tab, plan)
  for planned in plan.trips {
    tab.press_in("Departure of trip {planned.id}", "shift+right")
    expect_to_show(tab, saved_plan(tab))
  }
}

// A main stem of 10 landings, with a branch of 5 off each. Six boats make 18 trips in 90 days.
fn large_plan() -> Plan {
  var landings = List<Landing>()
  for index in 0..60 {
    from = if index < 10 or index % 5 != 0 { index } else { index / 5 - 1 }
    shallows = if index % 7 == 3 { some(forecast([(0, 200), (89, 60)])) } else { none }
    reach = Reach { from, distance: 20 + index % 30, current: 2.0, shallows }
    landings.push(Landing { name: "Village {index + 1}", voters: 100, reach })
  }

  var plan = Plan {
    season: Season { ..week, voting_day: 80, last_day: 89 },
    river: River { base_name: "Base", landings },
    boats: List.filled_by(6, index => Boat { ..launch, id: index + 1, name: "Boat {index + 1}" }),
  }

  for id in 1..=18 {
    plan.trips.push(trip(id, at((id - 1) / 6 * 22, 6), [], boat: (id - 1) % 6 + 1))
    for place in id * 3 - 2..=id * 3 { trip_edits.add_ordinary_stop(edit plan, id, place) }
  }

  plan
}

test "a large plan can be worked on, down to its last village" {
  set_time_limit(120s)
  tab = open_with(large_plan())
  for _ in 0..5 { tab.press_in("Departure of trip 12", "shift+right") }
  expect headline(tab) == "54 of 60 villages reached in time"
  tab.click(css(".problems button", showing: "Village 60"))
  expect tab.is_focused("Trip for Village 60")
}

test "a large plan's trip can leave with days in hand" {
  set_time_limit(120s)
  tab = open_trip(large_plan(), 13)
  tab.click("Leave at the latest")
  latest = saved_plan(tab).trips[12].departure
  tab.click(css(".in-hand", showing: "3 days"))
  expect saved_plan(tab).trips[12].departure == latest - 72
  expect headline(tab) == "54 of 60 villages reached in time"
}

test "a large plan follows a stay as it's typed" {
  set_time_limit(120s)
  tab = open_trip(large_plan(), 13)
  latest = tab.texts(css("#trip-13 .last-chance"))
  tab.type("Hours at Village 37", "120")
  expect tab.texts(css("#trip-13 .last-chance")) != latest
  tab.click("Leave at the latest")
  expect tab.is_disabled("Leave at the latest") and tab.value("Hours at Village 37") == "120"
}

test "a large plan's votes can be brought home" {
  set_time_limit(120s)
  var plan = large_plan()

  // The farthest villages are more than the nine days from home that the calendar would leave.
  plan.season = Season { ..plan.season, voting_day: 62, due_day: 89 }
  for place in 1..=60 {
    trip_edits.give_votes_to(edit plan, place, 13 + (place - 1) / 10)
  }

  tab = open_with(plan)
  for _ in 0..5 { tab.press_in("Departure of trip 12", "shift+right") }
  back = model.sail(saved_plan(tab)).sum(log => log.hand_ins.count(((place, _)) => place <= 54))
  expect back > 0 and votes_back(tab) == "Votes back in time from {back} of 60 villages"
}
