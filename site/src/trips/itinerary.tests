import test_tabs { BrowserTab, css }
import ../browsing { open_trip }
import ../example { october }
import ../rules/fixtures { at, plan_of, set_shallows, trip }
import ../rules/plan { Plan }
import ../rules/still_river {
  alto, fetching_plan, perto, stopover_plan, there_and_back, waiting_plan,
}

with test_tabs

test "the itinerary gives each leg, its depth on the day, and the nights between" {
  tab = open_trip(plan_of([trip(1, at(1, 6), [2])]), 1)
  expect tab.texts(css(".itinerary dt")) == ["Fri 2 Jan", "Sat 3 Jan"]
  expect tab.texts(css(".itinerary dd")) == [
    "06:00–11:00 To Fork · 40 km upstream",
    "11:00–17:00 To Left · 48 km upstream, 90 cm at Bar",
    "Delivers the equipment · stays 1 h",
    "Night at Left",
    "06:00–10:00 To Fork · 48 km downstream, 80 cm at Bar",
    "10:00–13:20 To Base · 40 km downstream",
  ]
}

test "the copy for the crew says what the boat waits for, and what goes wrong" {
  var plan = plan_of([trip(1, at(0, 7), [2]), trip(2, at(0, 6), [1])])
  set_shallows(edit plan, 2, [(4, 60), (5, 70), (6, 60)])
  plan.trips[0].stops[0].stay = 20
  tab = open_trip(plan, 1)
  tab.click("Copy for the crew")
  expect tab.copied() == """
    Trip 1: Launch, from Base

    Thu 1 Jan
    Waits for Launch to come back
    Night at Base

    Fri 2 Jan
    06:00–11:00 To Fork (40 km upstream)
    4 nights at Fork (waiting for the water to rise)

    Tue 6 Jan
    06:00–12:00 To Left (48 km upstream, 70 cm at Bar)
    Delivers the equipment too late (stays 20 h)
    Launch is trapped at Left (Bar has 60 cm on Wed 7 Jan, and the boat needs 70.)

    """
}

test "the crew is told of the wait for the polls, each pickup and the hand-in" {
  tab = open_trip(waiting_plan(), 1)
  tab.click("Copy for the crew")
  expect tab.copied()?.cut_text("Fri 29 Sep\n").1 == """
    06:00–10:00 To Fim (40 km upstream)
    Delivers the equipment (stays 2 h)
    Waits for the polls to close (until Sun 1 Oct, 17:00)
    2 nights at Fim

    Sun 1 Oct
    17:00 Picks up the votes (stays 2 h)
    Night at Fim

    Mon 2 Oct
    06:00–10:00 To Meio (40 km downstream)
    10:00 Picks up the votes (stays 2 h)
    12:00–16:00 To Alto (40 km downstream)
    16:00 Picks up the votes (stays 2 h)
    Night at Alto

    Tue 3 Oct
    06:00–10:00 To Base (40 km downstream)
    10:00 Hands in the votes (from Alto, Meio, Fim)

    """
}

// The last trip's lines about votes.
fn vote_lines(plan: Plan) -> List<Text> {
  tab = open_trip(plan, plan.trips.size)
  tab.texts(css(".itinerary dd")).filter(line => line.contains("votes"))
}

test "a trip that passes the base hands in twice, and is told which is too late" {
  var plan = fetching_plan([perto, alto])
  plan.season.due_day = october(2)
  expect vote_lines(plan) == [
    "17:00 Picks up the votes · stays 2 h",
    "10:00 Hands in the votes · from Perto",
    "14:00 Picks up the votes · stays 2 h",
    "10:00 Hands in the votes too late · from Alto",
  ]
}

test "nothing is handed in from a village with no vote, or from a stop that's off the calendar" {
  (day, stay, line) = each(
    (1, 2, "17:00 Calls for the votes, but there was no vote · stays 2 h"),
    (0, 134, "00:00 Calls for the votes after the calendar ends · stays 2 h"),
  )
  var plan = there_and_back(at(october(day), 6), perto)
  plan.trips[0].stops[0].stay = stay
  expect vote_lines(plan) == [line]
}

fn lines_on(tab: BrowserTab, nth_day: Int) -> List<Text> {
  tab.texts(css(".itinerary dl > :nth-child({nth_day}) > *"))
}

test "a stopover that follows a collecting stop begins when that one's stay is over" {
  tab = open_trip(stopover_plan(), 2)
  expect lines_on(tab, 1) == [
    "Sun 1 Oct",
    "06:00–10:00 To Perto · 40 km upstream",
    "Waits for the polls to close · until Sun 1 Oct, 17:00",
    "17:00 Picks up the votes · stays 2 h",
    "Stops over · stays 14 h",
    "Night at Perto",
  ]
  expect lines_on(tab, 2) == [
    "Mon 2 Oct",
    "09:00–13:00 To Base · 40 km downstream",
    "13:00 Hands in the votes · from Perto",
  ]

  tab.click("Show Mon 2 Oct on the map")
  expect tab.texts(css(".votes-waiting")) == ["No votes wait to be picked up"]
}

test "a collecting stop doesn't wait for polls that closed during the stopover before it" {
  var plan = stopover_plan()
  plan.trips[1].stops.reverse()
  tab = open_trip(plan, 2)
  expect lines_on(tab, 1) == [
    "Sun 1 Oct",
    "06:00–10:00 To Perto · 40 km upstream",
    "Stops over · stays 14 h",
    "Night at Perto",
  ]
  expect lines_on(tab, 2) == [
    "Mon 2 Oct",
    "00:00 Picks up the votes · stays 2 h",
    "06:00–10:00 To Base · 40 km downstream",
    "10:00 Hands in the votes · from Perto",
  ]
}
