import test_tabs { BrowserTab, css }
import ../browsing {
  headline, open_trip, open_with, pick, problem_titles, saved_plan, times, votes_back,
}
import ../example { october, september }
import ../rules/fixtures { at, launch, plan_of, set_shallows, trip }
import ../rules/legs { Boat }
import ../rules/plan { Plan }
import ../rules/still_river {
  alto, fetching_plan, fim, launch_trip, meio, perto, still_plan, there_and_back, votes_plan,
  waiting_plan, with_falling_water,
}
import ../rules/stop { collecting, ordinary }

with test_tabs

test "a trip is built from nothing" {
  tab = open_with(plan_of([]))
  expect tab.is_visible("There are no trips yet. Add one, and choose where it stops.")
  tab.click("Add trip")
  expect tab.is_visible("No stops yet")
  pick(tab, "Add a stop", "Far (needs its equipment)")
  pick(tab, "Add a stop", "Left (needs its equipment)")
  expect tab.is_focused("Add a stop")
  expect tab.texts(css(".stop strong")) == ["Left", "Far"]
  expect headline(tab) == "2 of 3 villages reached in time"

  tab.click("Remove the stop at Far")
  expect headline(tab) == "1 of 3 villages reached in time"
  tab.click("Remove trip")
  expect headline(tab) == "0 of 3 villages reached in time"
  tab.click("Undo")
  expect headline(tab) == "1 of 3 villages reached in time"
}

test "the latest departure works, and an hour later doesn't" {
  tab = open_trip(plan_of([trip(1, at(3, 6), [2])]), 1)
  tab.click("Leave at the latest")
  expect times(tab, 1) == ["Sat 3 Jan, 12:00", "Mon 5 Jan, 09:20", "Sat 3 Jan, 12:00"]
  expect tab.is_disabled("Leave at the latest")

  tab.type("Hour of departure", "13:00")
  expect problem_titles(tab)[0] == "Launch is trapped at Left"
  tab.type("Day of departure", "Thu 1 Jan")
  expect tab.attribute("Departure of trip 1", "aria-valuetext") == "Thu 1 Jan, 13:00"
}

test "the latest departure costs no village its equipment, though another is already late" {
  plan = still_plan([
    launch_trip(1, at(september(18), 6), [ordinary(perto)]),
    launch_trip(2, at(september(30), 6), [alto, meio, fim].map(ordinary)),
  ])
  tab = open_trip(plan, 1)
  expect problem_titles(tab) == ["Fim is reached too late"]
  tab.click("Leave at the latest")
  expect headline(tab) == "3 of 4 villages reached in time"
  expect tab.texts(css("#trip-1 .last-chance")) == ["Fri 29 Sep, 07:00"]
}

test "the latest departure doesn't trap the boat on a trip that's already late" {
  var plan = still_plan([
    launch_trip(1, at(september(18), 6), [ordinary(perto)], stays: [24]),
    launch_trip(2, at(october(1), 6), [ordinary(alto)], stays: [24]),
  ])
  set_shallows(edit plan, alto, [(october(1), 80), (october(2), 70)])
  tab = open_trip(plan, 1)
  tab.click("Leave at the latest")
  expect tab.texts(css("#trip-2 .home")) == ["Mon 2 Oct, 14:00"]
  expect tab.texts(css("#trip-1 .last-chance")) == ["Fri 29 Sep, 09:00"]
}

test "a boat isn't suggested if its own trip would lose a delivery" {
  // Trip 1 takes until the 30th, and trip 2 is trapped at Alto once it has delivered there.
  var plan = still_plan([
    launch_trip(1, at(september(18), 6), [ordinary(perto)], stays: [12 * 24]),
    launch_trip(2, at(september(18), 6), [ordinary(alto)], stays: [48]),
  ])
  set_shallows(edit plan, alto, [(september(18), 80), (september(19), 70)])
  plan.boats.push(Boat { ..launch, id: 2, name: "Canoe", speed: 1.0 })
  plan.trips[0].boat = 2
  expect open_trip(plan, 1).has_text(css(".details .alert"), "No departure works with any boat.")
}

test "when no departure works, a boat that would do is named" {
  var plan = plan_of([trip(1, at(0, 6), [2])])
  set_shallows(edit plan, 2, [(0, 60)])
  plan.boats[1].draft = 40
  tab = open_trip(plan, 1)
  expect tab.is_visible("No departure works with this boat. Try Twin.")
  tab.type("Boat", "Twin (10.0 km/h, 40 cm draft)")
  expect tab.texts(css(".last-chance")) == ["Mon 5 Jan, 06:00"]
}

fn remedy_shown(plan: Plan) -> Text {
  shown = open_trip(plan, 1).texts(css(".details .alert")).join("")
  shown.strip_prefix("No departure works with any boat. ") else panic("it says: {shown}")
}

test "when no boat works, a leg that's too long is named" {
  var plan = still_plan([launch_trip(1, at(september(18), 6), [ordinary(perto)])])
  plan.river.landings[perto - 1].reach.distance = each(120, 130)
  expect remedy_shown(plan)
    == "Launch can't sail the leg from Base to Perto in a day. Try a landing in between, or a faster boat."
}

test "the first impossible leg is named, even past dry shallows and on the way back" {
  // The boat is carried down to Meio, and can't get back from there, or on from the base to Perto.
  var plan = still_plan([launch_trip(1, at(september(18), 6), [meio, perto].map(ordinary))])
  set_shallows(edit plan, alto, [(0, 0)])
  plan.river.landings[meio - 1].reach.lies = :downstream
  plan.river.landings[meio - 1].reach.current = 10.0
  plan.river.landings[perto - 1].reach.distance = 130
  expect remedy_shown(plan)
    == "Launch can't beat the current on the leg from Meio to Alto. Try a faster boat."
}

test "fewer or shorter stops are advised when each leg can be sailed in a day" {
  var plan = still_plan([launch_trip(1, at(september(18), 6), [ordinary(perto)], stays: [500])])
  plan.river.landings[perto - 1].reach.distance = 119
  expect remedy_shown(plan) == "Try fewer or shorter stops."
}

test "a stay can be typed, and nonsense leaves it as it was" {
  tab = open_trip(plan_of([trip(1, at(0, 6), [2])]), 1)
  for typed in ["30", "-2", "soon", ""] {
    tab.type("Hours at Left", typed)
    tab.press("tab")
    expect tab.attribute("Stopover of trip 1 at Left", "aria-valuenow") == "30"
  }
}

test "stops are put in another order by the keys" {
  tab = open_trip(plan_of([trip(1, at(0, 6), [2, 3])]), 1)
  tab.press_in(css(".details li:first-child button:not(.ghost)"), "space")
  tab.press("down")
  tab.press("space")
  expect tab.texts(css(".call-name")) == ["Right", "Left"]
}

test "removing a stop leaves the others in their order, with their stays" {
  stops = [fim, meio, alto, perto].map(ordinary)
  plan = still_plan([launch_trip(1, at(september(18), 6), stops, stays: [24, 7, 5, 3])])
  tab = open_trip(plan, 1)
  tab.click("Remove the stop at Meio")
  expect tab.texts(css(".stop strong")).map(name => "{name} {tab.value("Hours at {name}")}")
    == ["Fim 24", "Alto 5", "Perto 3"]
  expect problem_titles(tab) == ["Meio is missing its equipment"]
}

test "a stopover can take over a delivery from another trip" {
  tab = open_trip(plan_of([trip(2, at(4, 6), [3], boat: 2), trip(1, at(0, 6), [3])]), 1)
  expect problem_titles(tab).has("Right is reached too late")
  tab.click("Deliver to Right on this trip")
  expect tab.is_visible("Delivers its equipment") and tab.is_visible("No stops yet")
  expect not problem_titles(tab).has("Right is reached too late")
}

fn stop_rows(tab: BrowserTab) -> List<Text> {
  (names, deeds) = (tab.texts(css(".stop strong")), tab.texts(css(".stop small")))
  List.filled_by(names.size, i => "{names[i]}: {deeds[i]}")
}

test "one press collects on the way home, and one Undo takes that back" {
  plan = votes_plan([launch_trip(1, at(september(28), 6), [alto, meio, fim].map(ordinary))])
  tab = open_trip(plan, 1)
  tab.click("Collect on the way home")
  expect stop_rows(tab)[2..] == [
    "Fim: Delivers its equipment",
    "Fim: Collects its votes",
    "Meio: Collects its votes",
    "Alto: Collects its votes",
  ]
  expect tab.is_disabled("Collect on the way home")
  tab.click("Undo")
  expect saved_plan(tab) == plan and tab.is_disabled("Undo")
}

test "a village's two stops are added, lengthened, reordered and removed separately" {
  set_time_limit(120s)
  tab = open_trip(votes_plan([launch_trip(1, at(september(28), 6), [ordinary(alto)])]), 1)
  pick(tab, "Add a stop", "Collect the votes at Alto")
  tab.type("Hours at Alto for its votes", "7")
  tab.press("tab")
  tab.press_in(css(".details li:first-child button:not(.ghost)"), "space")
  tab.press("down")
  tab.press("space")
  expect saved_plan(tab).trips[0].stops.map(stop => (stop.collects, stop.stay))
    == [(true, 7), (false, 2)]
  expect tab.is_visible("Its equipment lands on Mon 2 Oct, 00:00.")

  tab.click("Remove the stop at Alto")
  expect stop_rows(tab) == ["Alto: Collects its votes"]
  tab.click("Undo")
  tab.click("Remove the stop at Alto for its votes")
  expect stop_rows(tab) == ["Alto: Delivers its equipment"]
}

fn latest(tab: BrowserTab) -> List<Text> { tab.texts(css(".last-chance")) }

test "the latest departure gets the equipment out and the votes back in time" {
  (plan, due, expected) = each(
    (waiting_plan(), 3, "Fri 29 Sep, 13:00"),
    (waiting_plan(), 2, "No time works"),
    (fetching_plan([perto]), 3, "Tue 3 Oct, 07:00"),
    (there_and_back(at(october(1), 6), perto), 3, "Sat 30 Sep, 13:00"),
    // A collection counts though its village has no vote.
    (votes_plan([launch_trip(1, at(october(1), 6), [collecting(perto)])]), 3, "Tue 3 Oct, 07:00"),
  )
  var changed = copy plan
  changed.season.due_day = october(due)
  expect latest(open_with(changed)).last() == expected
}

test "a boat that could bring the votes back over the shallows is suggested" {
  var plan = with_falling_water(there_and_back(at(september(30), 6), alto))
  plan.boats.push(Boat { ..launch, id: 2, name: "Canoe", draft: 30 })
  tab = open_trip(plan, 1)
  expect headline(tab) == "1 of 4 villages reached in time"
  expect tab.is_visible("No departure works with this boat. Try Canoe.")
  tab.type("Boat", "Canoe (10.0 km/h, 30 cm draft)")
  tab.click("Deliveries")
  expect tab.texts(css("tbody td:nth-last-child(2)"))[1] == "Mon 2 Oct, 10:00"
}

test "the latest departure doesn't make another trip's votes late" {
  alone = votes_plan([launch_trip(1, at(september(18), 6), [ordinary(fim)])])
  expect latest(open_with(alone)) == ["Fri 29 Sep, 13:00"]

  tab = open_trip(fetching_plan([fim]), 1)
  expect tab.texts(css("#trip-2 .home")) == ["Tue 3 Oct, 14:00"]
  expect latest(tab)[0] == "Thu 28 Sep, 09:00"
  tab.click("Leave at the latest")
  expect votes_back(tab) == "Votes back in time from 1 of 4 villages"

  tab.type("Hour of departure", "10:00")
  expect headline(tab) == "1 of 4 villages reached in time"
  expect problem_titles(tab).last() == "Fim's votes are late"
  expect tab.is_visible("They're handed in on Wed 4 Oct, 10:00.")
}
