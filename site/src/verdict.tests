import test_tabs { css, open_tab }
import ./browsing { headline, open_with, problem_titles, votes_back }
import ./example { october, september }
import ./rules/fixtures { at, plan_of, set_shallows, trip }
import ./rules/river { Speed }
import ./rules/season { Centimeters, Day }
import ./rules/still_river {
  alto, fetching_plan, fim, launch_trip, meio, perto, still_plan, there_and_back, votes_plan,
  waiting_plan, with_falling_water,
}
import ./rules/stop { collecting, ordinary }

with test_tabs

test "the example has a trapped boat, a late delivery, a missing one and uncollected votes" {
  tab = open_tab("/")
  expect headline(tab) == "7 of 9 villages reached in time"
  expect tab.is_visible("260 voters would have no ballot box when Sun 1 Oct begins.")
  expect ["in-time", "late", "missing"].map(fate => tab.count(css(".tally [data-fate={fate}]")))
    == [7, 1, 1]
  expect problem_titles(tab) == [
    "Dona Flor is trapped at Santa Luzia",
    "Bom Jesus is reached too late",
    "Ponta Alegre is missing its equipment",
    "Vila Tucumã's votes are uncollected",
  ]
  expect votes_back(tab) == "Votes back in time from 6 of 9 villages"
}

test "a plan that works says so" {
  tab = open_with(plan_of([trip(1, at(0, 6), [2, 4]), trip(2, at(0, 6), [3], boat: 2)]))
  expect headline(tab) == "3 of 3 villages reached in time"
  expect tab.is_visible("Every village has its equipment, and every boat gets home.")
  expect problem_titles(tab).is_empty()
}

test "a trapped boat strands its next trip, and the page gives the depth on the day it would cross" {
  // The launch is back at Left at 15:00 on day 3, which is too late for the four hours to the fork.
  var plan = plan_of([trip(1, at(2, 6), [2, 4]), trip(2, at(4, 6), [3])])
  plan.trips[0].stops[1].stay = 4
  tab = open_with(plan)
  expect problem_titles(tab)
    == ["Launch is trapped at Left", "Trip 2 has no boat", "Right is missing its equipment"]
  expect tab.texts(css(".problems small")) == [
    "Bar has 60 cm on Mon 5 Jan, and the boat needs 70.",
    "Launch doesn't finish an earlier trip.",
    "Trip 2 doesn't get that far.",
  ]
}

test "a boat that's stopped at the base partway through a trip makes no later trips" {
  tab = open_with(with_falling_water(votes_plan([
    launch_trip(1, at(september(18), 6), [perto, alto].map(ordinary)),
    launch_trip(2, at(october(1), 6), [perto, alto].map(collecting)),
    launch_trip(3, at(october(3), 6), [collecting(fim)]),
  ])))
  expect problem_titles(tab)[..2] == ["Launch is stopped at Base", "Trip 3 has no boat"]
  expect tab.texts(css(".problems small"))[1] == "Launch doesn't finish an earlier trip."
  expect tab.texts(css("#trip-3 .leaves")) == ["Never"]
}

test "stops are made in their order, even if that makes the equipment late" {
  tab = open_with(votes_plan([
    launch_trip(1, at(september(30), 6), [collecting(perto), ordinary(perto)]),
  ]))
  expect problem_titles(tab)[0] == "Perto is reached too late"
  expect tab.texts(css(".problems small"))[0] == "Its equipment lands on Sun 1 Oct, 19:00."
}

test "a boat that can't go on is told why" {
  (speed, day, place, title, reason) = each(
    (100, 4, 2, "Fork", "Bar has 60 cm on Mon 5 Jan, and the boat needs 70."),
    (20, 0, 3, "Base", "At 2.0 km/h, it can't beat the 2.0 km/h current to Fork."),
    (70, 0, 3, "Fork", "The leg to Right takes 16 h, so it can't be done between dawn and dusk."),
    (100, 7, 3, "Fork", "The calendar ends on Thu 8 Jan, before it can reach Right."),
  )
  var plan = plan_of([trip(1, at(day, 6), [place])])
  plan.boats[0].speed = Speed.units(speed)
  tab = open_with(plan)
  expect problem_titles(tab)[0] == "Launch is stopped at {title}"
  expect tab.texts(css(".problems small"))[0] == reason
}

test "the depth that stops a boat is from the calendar, even if a file has it leave earlier" {
  var plan = plan_of([trip(1, at(0, 6), [1])])
  plan.season.first_day = 4
  set_shallows(edit plan, 1, [(0, 100), (5, 50)])
  tab = open_with(plan)
  expect tab.texts(css(".problems small"))[0]
    == "Bar has 60 cm on Mon 5 Jan, and the boat needs 70."
}

test "uncollected votes are each a problem, but a village with no vote has just the one" {
  var plan = waiting_plan()
  plan.trips[0].stops.truncate(3)
  tab = open_with(plan)
  missing = "Perto is missing its equipment"
  expect problem_titles(tab) == [
    missing,
    "Alto's votes are uncollected",
    "Meio's votes are uncollected",
    "Fim's votes are uncollected",
  ]
  expect votes_back(tab) == "Votes back in time from 0 of 4 villages"
  tab.click(css(".problems button", showing: "Meio"))
  expect tab.is_focused("Collecting trip for Meio")

  tab.click("Calendar")
  tab.click("Details of trip 1")
  tab.click("Collect on the way home")
  expect problem_titles(tab) == [missing]
  expect votes_back(tab) == "Votes back in time from 3 of 4 villages"
}

test "a problem with votes that have a trip says what happens, and leads to that trip" {
  set_time_limit(120s)
  (places, title, detail) = each(
    ([perto, alto], "Perto's votes are late", "They're handed in on Mon 2 Oct, 10:00."),
    (
      [perto, alto],
      "Alto's votes are uncollected",
      "Trip 2 doesn't pick them up before the calendar ends.",
    ),
    ([alto, perto], "Alto's votes are stranded", "They're on Launch, at Alto."),
  )
  var plan = with_falling_water(fetching_plan(places))
  plan.season.due_day = october(1)
  tab = open_with(plan)
  expect votes_back(tab) == "Votes back in time from 0 of 4 villages"
  tab.click(css(".problems button", text: "{title} {detail}"))
  expect tab.is_focused("Details of trip 2")
}

test "a village that's reached too late has no vote, though its boat still waits" {
  tab = open_with(there_and_back(at(october(1), 6), perto))
  expect problem_titles(tab).filter(title => title.contains("Perto"))
    == ["Perto is reached too late"]
  expect votes_back(tab) == "Votes back in time from 0 of 4 villages"
  expect tab.texts(css("#trip-1 .home")) == ["Mon 2 Oct, 10:00"]
}

test "a plan is only all clear once the votes are back" {
  var plan = fetching_plan([perto])
  plan.river.landings.truncate(1)
  tab = open_with(plan)
  expect tab.texts(css(".all-clear")) == [
    "Every village has its equipment, all the votes are back in time, and every boat gets home.",
  ]
  tab.click("Details of trip 2")
  tab.click("Remove trip")
  expect tab.count(css(".all-clear")) == 0 and tab.is_visible("No trip collects them.")
}

// There's a reading for each day from Tue 19 Sep, and then the water stays at the last.
fn daily(depths: [Centimeters; 4]) -> List<(Day, Centimeters)> {
  List.filled_by(5, i => (september(19 + i), depths[min(i, 3)]))
}

test "a boat that's stopped on its way out is told of the first shallows to close behind it" {
  set_time_limit(120s)
  (lower, upper, warning): ([Centimeters; 4], [Centimeters; 4], Text?) = each(
    ([70, 70, 69, 69], [70, 70, 70, 69], "Lower is too low from Thu 21 Sep"),
    ([70, 70, 69, 69], [70, 69, 69, 69], "Upper is too low from Wed 20 Sep"),
    ([70, 70, 69, 69], [70, 70, 69, 69], "Upper is too low from Thu 21 Sep"),
    ([70, 70, 69, 69], [70, 69, 70, 69], "Lower is too low from Thu 21 Sep"),
    ([70, 69, 69, 70], [70, 70, 70, 70], none),
  )

  // The boat crosses the shallows before Perto too, but they aren't on its way home.
  var plan = still_plan([launch_trip(1, at(september(18), 6), [perto, fim].map(ordinary))])
  set_shallows(edit plan, perto, [(september(18), 70), (september(19), 0)])
  set_shallows(edit plan, alto, daily(lower), name: "Lower")
  set_shallows(edit plan, meio, daily(upper), name: "Upper")
  set_shallows(edit plan, fim, daily([9, 9, 9, 9]), name: "Ahead")

  tab = open_with(plan)
  expect problem_titles(tab)[0] == "Launch is stopped at Meio"
  behind = warning.map(it => " Behind it, {it} to the calendar's end.") else ""
  expect tab.texts(css(".problems small"))[0]
    == "Ahead has 9 cm on Wed 20 Sep, and the boat needs 70.{behind}"
}
