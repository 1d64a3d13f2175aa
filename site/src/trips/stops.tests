import json
import random
import test_tabs { BrowserTab, css }
import ../browsing { Means, open_at_width, open_trip, saved_plan }
import ../example { september }
import ../rules/plan { Plan }

with test_tabs

const field = "Hours at Cachoeirinha"

// It types in the example's trip 1, and doesn't press Enter.
fn type_stay(entry: Str, means: Means = :finger) -> BrowserTab {
  tab = open_at_width(example.plan(), 390, means: means)
  tab.click("Details of trip 1")
  tab.type(field, entry)
  tab
}

fn press(tab: BrowserTab, target: Str, means: Means) {
  if means == :finger { tab.tap(target) } else { tab.click(target) }
}

fn with_stay(hours: Int) -> Plan {
  var plan = example.plan()
  plan.trips[0].stops[2].stay = hours
  plan
}

test "days in hand are those for a stay that has just been typed, which is its own step of Undo" {
  set_time_limit(120s)
  means = each(Means.finger, Means.pointer)
  tab = type_stay("50", means: means)
  expect tab.texts(css(".in-hand"))
    == ["1 day in hand Tue 19 Sep, 11:00", "2 days in hand Mon 18 Sep, 11:00"]

  press(tab, "1 day in hand Tue 19 Sep, 11:00", means)
  var expected = with_stay(50)
  expected.trips[0].departure = september(19) * 24 + 11
  expect saved_plan(tab) == expected

  press(tab, "Undo", means)
  expect saved_plan(tab) == with_stay(50)
  press(tab, "Undo", means)
  expect saved_plan(tab) == example.plan() and tab.value(field) == "26" and tab.is_disabled("Undo")
}

test "the copy for the crew has a stay that has just been typed" {
  set_time_limit(120s)
  means = each(Means.finger, Means.pointer)
  tab = type_stay("50", means: means)
  press(tab, "Copy for the crew", means)
  expect tab.copied() is some(text) and text.contains("stays 2 days 2 h")
}

test "an entry that isn't a stay changes nothing, though it began as one" {
  set_time_limit(120s)
  entry = each("abc", "50x", "5000", "5.5", "")
  tab = type_stay(entry)
  expect tab.value(field) == entry and tab.is_disabled("Undo")
  tab.press("tab")
  expect tab.has_text(css("body"), "{field}: ") == (entry != "")
  expect tab.value(field) == "26" and saved_plan(tab) == example.plan() and tab.is_disabled("Undo")
}

test "each stay that's ended with Enter is one step, however many keys it took" {
  set_time_limit(120s)
  tab = type_stay("120")
  for key in ["enter", "backspace", "backspace", "backspace", "0", "7", "enter"] { tab.press(key) }

  expect saved_plan(tab) == with_stay(7)
  tab.tap("Undo")
  expect saved_plan(tab) == with_stay(120) and tab.value(field) == "120"

  // Typing the stay that it has is no step, and another takes the place of Redo.
  tab.type(field, "120")
  expect tab.is_enabled("Redo")
  tab.type(field, "9")
  expect tab.is_disabled("Redo")
  tab.type(field, "120")
  tab.tap("Undo")
  expect saved_plan(tab) == example.plan() and tab.is_disabled("Undo")
}

// Some phones leave the focus in the field when a button is tapped, as `fire_event` does.
test "a typed stay is saved first, even by a tap that doesn't leave the field" {
  set_time_limit(120s)
  tab = type_stay("50")
  tab.fire_event("Undo", "click")
  expect tab.value(field) == "26" and tab.is_disabled("Undo") and tab.is_enabled("Redo")

  tab.type(field, "50")
  tab.fire_event("1 day in hand Tue 19 Sep, 11:00", "click")
  tab.type(field, "x")
  tab.press("tab")
  expect saved_plan(tab).trips[0].departure == september(19) * 24 + 11 and tab.value(field) == "50"
  tab.tap("Undo")
  expect saved_plan(tab) == with_stay(50)

  tab.type(field, "60")
  tab.fire_event("Details of trip 1", "click")
  expect tab.count(css(".details")) == 0 and saved_plan(tab) == with_stay(60)
}

test "another tab's change takes the place of a stay that's still being typed" {
  set_time_limit(120s)
  tab = type_stay("50")
  tab.store(:local, "plan", json.encode(with_stay(3)))
  expect tab.value(field) == "3"
  tab.press("tab")
  expect saved_plan(tab) == with_stay(3) and tab.is_disabled("Undo")
}

// A tap first takes the focus from the field. If that changes nothing, any tap does what it showed.
test "whatever is typed in a trip's fields, the page shows just the same once they're left" {
  set_time_limit(120s)
  id = each(1..=5)
  var rng = random.new(u64(id))
  tab = open_trip(example.plan(), id)
  for row in 1..=tab.count(css(".details input")) {
    input = css(".details li:nth-child({row}) input")
    for ending in ["", ["x", "000", ".5", " "][rng.below(4)]] {
      tab.type(input, "{rng.below(100)}{ending}")
      shown = tab.texts(css("main"))
      tab.press("tab")
      expect tab.texts(css("main")) == shown
    }
  }

  shown = tab.texts(css("main"))
  tab.reload()
  tab.click("Details of trip {id}")
  expect tab.texts(css("main")) == shown
}

// Moves a handle to the right with a finger, which leaves the focus in the field.
fn pull(tab: BrowserTab, handle: Str) {
  tab.finger_down(handle, 4.0, 8.0)
  tab.finger_move(handle, 40.0, 8.0)
}

test "a stay that's being typed outlasts a drag that's dropped, and is saved before one that isn't" {
  set_time_limit(120s)
  (village, stay) = each(("Cachoeirinha", "50"), ("São Raimundo", "3"))
  (handle, its_field) = ("Stopover of trip 1 at {village}", "Hours at {village}")
  tab = type_stay("50")
  tab.resize(1280, 1400)
  pull(tab, handle)
  expect tab.value(its_field) != stay
    and tab.value(its_field) == tab.attribute(handle, "aria-valuenow")
  tab.cancel_touch()
  expect tab.value(its_field) == stay and tab.value(field) == "50"
  expect tab.is_focused(field) and saved_plan(tab) == example.plan()

  pull(tab, handle)
  tab.finger_up()
  expect tab.value(its_field) != stay
    and tab.value(its_field) == tab.attribute(handle, "aria-valuenow")
  tab.tap("Undo")
  expect saved_plan(tab) == with_stay(50) and tab.value(its_field) == stay
}
