import test_tabs { BrowserTab, css, open_tab }
import ./browsing {
  headline, open_section, open_trip, open_with, pick, problem_titles, saved_plan, votes_back,
}
import ./example { october, september }
import ./rules/fixtures { at, plan_of, trip }
import ./rules/still_river {
  alto, fetching_plan, fim, meio, perto, there_and_back, waiting_plan, with_falling_water,
}
import ./rules/stop { StopId, collecting, ordinary }

with test_tabs

test "every village is listed once, with what becomes of its equipment" {
  tab = open_section(
    plan_of([trip(1, at(0, 6), [2]), trip(2, at(4, 6), [3], boat: 2)]),
    "Deliveries",
  )
  expect tab.texts(css("tbody td:not(:last-child)")) == [
    "Left", "200", "88", "In time", "Thu 1 Jan, 17:00", "4 days 7 h to spare",
    "Right", "30", "120", "Too late", "Tue 6 Jan, 16:00", "16 h late",
    "Far", "4", "112", "Missing", "", "",
  ]
  expect ["Left", "Right", "Far"].flat_map(name => tab.texts("Trip for {name}"))
    == ["Trip 1, Launch", "Trip 2, Twin", "No trip"]
}

test "equipment is moved to another trip, or left ashore" {
  tab = open_section(
    plan_of([trip(1, at(0, 6), [2]), trip(2, at(4, 6), [3], boat: 2)]),
    "Deliveries",
  )
  pick(tab, "Trip for Right", "Trip 1, Launch")
  pick(tab, "Trip for Left", "No trip")
  expect tab.texts(css("tbody .status")) == ["Missing", "In time", "Missing"]
}

test "going past a trip with the arrow keys doesn't remove its stopover" {
  plan =
    plan_of([trip(1, at(0, 6), [2]), trip(2, at(0, 6), [2, 4], boat: 2), trip(3, at(3, 6), [3])])
  tab = open_section(plan, "Deliveries")
  tab.press_in("Trip for Left", "down")
  tab.press("down")
  tab.press("down")
  tab.press("enter")
  expect saved_plan(tab).carries(3, 2)
  expect saved_plan(tab).trips[1] == plan.trips[1]
}

test "each of the example's problems leads to the place where it's put right" {
  tab = open_tab("/")
  tab.click(css(".problems button", showing: "Ponta Alegre"))
  expect tab.is_focused("Trip for Ponta Alegre")
  pick(tab, "Trip for Ponta Alegre", "Trip 4, Andorinha")
  tab.click(css(".problems button", showing: "Ponta Alegre's votes"))
  expect tab.is_focused("Collecting trip for Ponta Alegre")
  pick(tab, "Collecting trip for Ponta Alegre", "Trip 4, Andorinha")
  for problem in ["Dona Flor is trapped", "Bom Jesus"] {
    tab.click(css(".problems button", showing: problem))
    tab.click("Leave at the latest")
  }

  tab.click("Collect on the way home")
  expect headline(tab) == "9 of 9 villages reached in time"
  expect votes_back(tab) == "Votes back in time from 9 of 9 villages"
  expect problem_titles(tab).is_empty()
}

fn votes(tab: BrowserTab) -> List<Text> {
  tab.click("Deliveries")
  tab.texts(css("tbody td:is(:nth-last-child(3), :nth-last-child(2))")).filter(it => it != "")
}

test "each village's votes are listed with when they're handed in, in time or late" {
  (due, status) = each((3, "In time"), (2, "Late"))
  var plan = waiting_plan()
  plan.season.due_day = october(due)
  time = "Tue 3 Oct, 10:00"
  expect votes(open_with(plan)) == ["No vote", status, time, status, time, status, time]
}

test "stranded votes are listed with their boat, and where it is" {
  tab = open_with(with_falling_water(there_and_back(at(september(30), 6), alto)))
  expect votes(tab) == ["No vote", "Stranded", "On Launch, at Alto", "No vote", "No vote"]
  expect problem_titles(tab)[0] == "Launch is trapped at Alto"
}

test "votes are handed in as the boat passes the base, though it gets no farther" {
  tab = open_with(with_falling_water(fetching_plan([perto, alto])))
  expect votes(tab) == ["In time", "Mon 2 Oct, 10:00", "Uncollected", "No vote", "No vote"]
  expect problem_titles(tab)[0] == "Launch is stopped at Base"
}

fn first_trip(tab: BrowserTab) -> List<StopId> { saved_plan(tab).trips[0].stops.map(it => it.id()) }

test "a village's votes and its equipment are given to trips separately" {
  set_time_limit(120s)
  tab = open_trip(waiting_plan(), 1)
  pick(tab, "Add a stop", "Perto (needs its equipment)")
  out = [perto, alto, meio, fim].map(ordinary)
  expect first_trip(tab) == out + [fim, meio, alto].map(collecting)

  tab.click("Add trip")
  tab.click("Deliveries")
  pick(tab, "Collecting trip for Meio", "Trip 2, Launch")
  expect first_trip(tab) == out + [fim, alto].map(collecting)
  expect tab.texts("Collecting trip for Meio") == ["Trip 2, Launch"]
  expect tab.texts("Trip for Meio") == ["Trip 1, Launch"]
  pick(tab, "Trip for Alto", "Trip 2, Launch")
  expect first_trip(tab) == [perto, meio, fim].map(ordinary) + [fim, alto].map(collecting)

  tab.click("Calendar")
  tab.click("Remove trip")
  tab.click("Deliveries")
  expect tab.texts("Collecting trip for Meio") == ["No trip"]
}
