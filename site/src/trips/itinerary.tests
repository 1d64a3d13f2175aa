import test_tabs { css }
import ../browsing { open_with }
import ../rules/fixtures { at, forecast, plan_of, trip }

with test_tabs

test "the itinerary gives each leg, its depth on the day, and the nights between" {
  tab = open_with(plan_of([trip(1, at(1, 6), [2])]))
  tab.click("Details of trip 1")
  expect tab.texts(css(".itinerary dt")) == ["Fri 2 Jan", "Sat 3 Jan"]
  expect tab.texts(css(".itinerary dd")) == [
    "06:00–11:00 To Fork · 40 km upstream",
    "11:00–17:00 To Left · 48 km upstream, 90 cm at Bar",
    "Delivers the equipment · stays 1 h",
    "Night at Left",
    "06:00–10:00 To Fork · 48 km downstream, 80 cm at Bar",
    "10:00–13:20 To Base · 40 km downstream",
  ]
}

test "the copy for the crew says what the boat waits for, and what goes wrong" {
  var plan = plan_of([trip(1, at(0, 7), [2]), trip(2, at(0, 6), [1])])
  plan.river.landings[1].reach.shallows = forecast([(4, 60), (5, 70), (6, 60)])
  plan.trips[0].stops[0].stay = 20
  tab = open_with(plan)
  tab.click("Details of trip 1")
  tab.click("Copy for the crew")
  expect tab.copied() == """
    Trip 1: Launch, from Base

    Thu 1 Jan
    Waits for Launch to come back
    Night at Base

    Fri 2 Jan
    06:00–11:00 To Fork (40 km upstream)
    4 nights at Fork (waiting for the water to rise)

    Tue 6 Jan
    06:00–12:00 To Left (48 km upstream, 70 cm at Bar)
    Delivers the equipment too late (stays 20 h)
    Launch is trapped at Left (Bar has 60 cm on Wed 7 Jan, and the boat needs 70.)

    """
}
