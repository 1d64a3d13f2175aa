import test_tabs { BrowserTab, css, open_tab }
import ../browsing { headline, open_section, problem_titles, saved_plan }
import ../rules/fixtures { at, plan_of, trip }
import ../rules/plan { Plan }
import ../rules/random_plans { random_plan_with_votes }

with test_tabs

const to_left = plan_of([trip(1, at(2, 6), [2])])

fn cells(tab: BrowserTab) -> List<Text> { tab.texts(css("tbody td:not(:last-child)")) }

test "a boat is added once its form is right" {
  tab = open_section(to_left, "Boats")
  tab.click("Add boat")
  tab.type("Name", " Garça ")
  tab.type("Speed in still water, km/h", "fast")
  tab.click("Save")
  expect tab.count(css("dialog")) == 1
  expect tab.is_disabled("Undo")

  tab.type("Speed in still water, km/h", "12.5")
  tab.type("Draft when loaded, cm", "35")
  tab.click("Save")
  expect cells(tab) == [
    "Launch", "10.0", "50", "70", "1", "Twin", "10.0", "50", "70", "0", "Garça", "12.5", "35", "55",
    "0",
  ]
}

test "a deeper draft traps the boat, unless the form is canceled" {
  tab = open_section(to_left, "Boats")
  for (button, is_trapped) in [("Cancel", false), ("Save", true)] {
    tab.click("Edit Launch")
    expect tab.value("Draft when loaded, cm") == "50"
    tab.type("Draft when loaded, cm", "51")
    tab.click(button)
    expect problem_titles(tab).has("Launch is trapped at Left") == is_trapped
  }
}

test "a boat's trips go with it, after a question" {
  tab = open_section(to_left, "Boats")
  tab.click("Remove Twin")
  tab.click("Remove Launch")
  tab.click("Cancel")
  expect headline(tab) == "1 of 3 villages reached in time"

  tab.click("Remove Launch")
  tab.click("Remove")
  expect headline(tab) == "0 of 3 villages reached in time"
  tab.click("Calendar")
  expect tab.is_disabled("Add trip")
}

// It asks to remove the boat, and gives all that's said under the question.
fn warning(tab: BrowserTab, boat: Str) -> List<Text> {
  tab.click("Remove {boat}")
  tab.texts(css("dialog p"))
}

test "removing a boat warns of the equipment and the votes that depend on it" {
  (boat, expected) = each(
    ("Flecha", "Nothing will collect the votes from 5 villages."),
    ("Dona Flor", "The equipment for 3 villages will be listed as missing."),
    (
      "Andorinha",
      "The equipment for 3 villages will be listed as missing. Nothing will collect the votes from 1 village.",
    ),
  )
  tab = open_tab("/")
  tab.click("Boats")
  expect warning(tab, boat) == [expected]
}

test "removing a boat that only stops over says that nothing depends on it" {
  var plan = plan_of([trip(1, at(0, 6), [1, 2])])
  plan.carriers = Map()
  tab = open_section(plan, "Boats")
  expect warning(tab, "Launch") == ["No equipment or votes depend on it."]
}

fn villages(count: Int) -> Text {
  if count == 1 { "1 village" } else { "{count} villages" }
}

fn collecting_stops(plan: Plan) -> Int {
  plan.trips.sum(it => it.stops.count(stop => stop.collects))
}

test "the warning gives just what the plan loses when the boat is removed" {
  set_time_limit(120s)
  var plan = random_plan_with_votes(u64(each(0..12)))
  plan.boats[1].name = "Canoe"
  tab = open_section(plan, "Boats")
  for boat in plan.boats {
    said = warning(tab, boat.name).join(" ")
    expect said.is_empty() == plan.trips.all(it => it.boat != boat.id)
    if not said.is_empty() {
      tab.click("Remove")
      equipment = plan.carriers.size - saved_plan(tab).carriers.size
      votes = collecting_stops(plan) - collecting_stops(saved_plan(tab))
      expect said.contains("equipment for") == (equipment > 0)
      expect said.contains("equipment for {villages(equipment)} ") == (equipment > 0)
      expect said.contains("votes from") == (votes > 0)
      expect said.contains("votes from {villages(votes)}.") == (votes > 0)
      expect said.contains("No equipment or votes") == (equipment + votes == 0)
    }

    tab.click("Undo")
  }
}

test "a form doesn't save over another tab's change to the same boat" {
  first = open_section(to_left, "Boats")
  first.click("Edit Twin")
  second = open_tab("/")
  second.click("Boats")
  second.click("Edit Twin")
  second.type("Draft when loaded, cm", "90")
  second.click("Save")
  first.click("Save")
  expect first.is_visible("This boat was changed in another tab. Cancel, and open it again.")
  expect cells(second)[5..] == ["Twin", "10.0", "90", "110", "0"]
}

test "Remove doesn't take a different boat that another tab has given the same id" {
  first = open_section(to_left, "Boats")
  first.click("Remove Launch")
  second = open_tab("/")
  second.click("New")
  second.click("The example")
  second.click("Replace the plan")
  first.click("Remove")
  expect saved_plan(second).boats.map(boat => Text(boat.name))
    == ["Dona Flor", "Andorinha", "Piaba", "Flecha"]
}
