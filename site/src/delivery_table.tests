import test_tabs { css, open_tab }
import ./browsing { headline, open_with, pick, problem_titles, saved_plan }
import ./rules/fixtures { at, plan_of, trip }

with test_tabs

test "every village is listed once, with what becomes of its equipment" {
  tab = open_with(plan_of([trip(1, at(0, 6), [2]), trip(2, at(4, 6), [3], boat: 2)]))
  tab.click("Deliveries")
  expect tab.texts(css("tbody td:not(:last-child)")) == [
    "Left", "200", "88", "In time", "Thu 1 Jan, 17:00", "4 days 7 h to spare",
    "Right", "30", "120", "Too late", "Tue 6 Jan, 16:00", "16 h late",
    "Far", "4", "112", "Missing", "", "",
  ]
  expect ["Left", "Right", "Far"].flat_map(name => tab.texts("Trip for {name}"))
    == ["Trip 1, Launch", "Trip 2, Twin", "No trip"]
}

test "equipment is moved to another trip, or left ashore" {
  tab = open_with(plan_of([trip(1, at(0, 6), [2]), trip(2, at(4, 6), [3], boat: 2)]))
  tab.click("Deliveries")
  pick(tab, "Trip for Right", "Trip 1, Launch")
  pick(tab, "Trip for Left", "No trip")
  expect tab.texts(css("tbody .status")) == ["Missing", "In time", "Missing"]
}

test "going past a trip with the arrow keys doesn't remove its stopover" {
  plan =
    plan_of([trip(1, at(0, 6), [2]), trip(2, at(0, 6), [2, 4], boat: 2), trip(3, at(3, 6), [3])])
  tab = open_with(plan)
  tab.click("Deliveries")
  tab.press_in("Trip for Left", "down")
  tab.press("down")
  tab.press("down")
  tab.press("enter")
  expect saved_plan(tab).carries(3, 2)
  expect saved_plan(tab).trips[1] == plan.trips[1]
}

test "each of the example's problems leads to the place where it's put right" {
  tab = open_tab("/")
  tab.click(css(".problems button", showing: "Ponta Alegre"))
  expect tab.is_focused("Trip for Ponta Alegre")
  pick(tab, "Trip for Ponta Alegre", "Trip 4, Andorinha")
  for problem in ["Dona Flor is trapped", "Bom Jesus"] {
    tab.click(css(".problems button", showing: problem))
    tab.click("Leave at the latest")
  }

  expect headline(tab) == "9 of 9 villages reached in time"
  expect problem_titles(tab).is_empty()
}
