import test_tabs { BrowserTab, css, open_tab, wait }
import ../browsing { Means, ask_about, open_at_width, open_with, problem_titles, saved_plan, times }
import ../rules/fixtures { at, plan_of, trip }
import ../rules/still_river { crowded_plan, stopover_plan }
import ../rules/stop { Stop }

with test_tabs

const departure = "Departure of trip 1"
const stopover = "Stopover of trip 1 at Left"

// The launch is trapped at Left, unless it leaves earlier or doesn't stop there for so long.
fn open_trapped() -> BrowserTab { open_with(plan_of([trip(1, at(3, 6), [2])])) }

// Takes hold of a handle, and moves it by a number of days without letting go.
fn pull(tab: BrowserTab, handle: Str, days: F64) {
  (lane, box) = (tab.bounding_box(css(".days .lane")), tab.bounding_box(handle))
  tab.hover(handle)
  tab.pointer_down()
  x = box.x + box.width / 2.0 - lane.x + days * lane.width / 8.0
  tab.point_at(css("#trip-1 .lane"), x, 40.0)
}

test "a dragged departure shows its effect at once, and is saved when it's dropped" {
  tab = open_trapped()
  before = tab.stored(:local, "plan")
  pull(tab, departure, -2.0)
  expect times(tab, 1)[..2] == ["Fri 2 Jan, 06:00", "Sat 3 Jan, 13:20"]
  expect not problem_titles(tab).has("Launch is trapped at Left")
  expect tab.stored(:local, "plan") == before

  tab.pointer_up()
  tab.reload()
  expect times(tab, 1)[..2] == ["Fri 2 Jan, 06:00", "Sat 3 Jan, 13:20"]
}

test "Escape drops a drag, and leaves nothing to undo" {
  tab = open_trapped()
  pull(tab, departure, -2.0)
  tab.press("escape")
  tab.pointer_up()
  expect times(tab, 1)[..2] == ["Sun 4 Jan, 06:00", "Trapped"]
  expect tab.is_disabled("Undo")
}

test "Escape still drops a drag that has rested where there's a tooltip" {
  set_time_limit(120s)
  tab = open_trapped()
  handle = each(stopover, departure)
  tab.hover(handle)
  wait(1s)
  pull(tab, handle, -1.0)
  tab.hover(each(handle, css("#trip-1 .call-name")))
  wait(1s)
  tab.press("escape")
  tab.pointer_up()
  expect tab.is_disabled("Undo")
}

test "a touch that's interrupted puts the departure back" {
  tab = open_trapped()
  tab.finger_down(departure, 13.0, 13.0)
  tab.finger_move(css("#trip-1 .lane"), 30.0, 40.0)
  expect times(tab, 1)[1] != "Trapped"
  tab.cancel_touch()
  expect times(tab, 1)[..2] == ["Sun 4 Jan, 06:00", "Trapped"]
}

test "a longer stopover traps the boat, and brings its latest departure forward" {
  tab = open_with(plan_of([trip(1, at(1, 6), [2])]))
  pull(tab, stopover, 2.0)
  tab.pointer_up()
  expect tab.attribute(stopover, "aria-valuetext") == "Stays 2 days 1 h, until Sun 4 Jan, 18:00"
  expect times(tab, 1) == ["Fri 2 Jan, 06:00", "Trapped", "Thu 1 Jan, 12:00"]

  // The whole drag is one step.
  tab.click("Undo")
  expect tab.attribute(stopover, "aria-valuenow") == "1"
  expect tab.is_disabled("Undo")
}

test "a stopover that outlasts the calendar can still be dragged back" {
  var plan = plan_of([trip(1, at(0, 6), [2])])
  plan.trips[0].stops[0].stay = 500
  tab = open_with(plan)
  pull(tab, stopover, -6.5)
  tab.pointer_up()
  expect tab.attribute(stopover, "aria-valuetext") == "Stays 19 h, until Fri 2 Jan, 12:00"
}

test "the keys move a handle by an hour or a day, and undo and redo that" {
  tab = open_trapped()
  tab.press_in(departure, "left")
  expect tab.attribute(departure, "aria-valuetext") == "Sat 3 Jan, 17:00"
  tab.press("shift+left")
  expect tab.attribute(departure, "aria-valuetext") == "Fri 2 Jan, 17:00"
  tab.press("ctrl+z")
  expect tab.attribute(departure, "aria-valuetext") == "Sat 3 Jan, 17:00"
  tab.press("ctrl+shift+z")
  expect tab.attribute(departure, "aria-valuetext") == "Fri 2 Jan, 17:00"

  tab.press_in(stopover, "shift+left")
  expect tab.attribute(stopover, "aria-valuenow") == "0"
}

test "Undo takes back the last 200 changes, and no more" {
  set_time_limit(5m)
  tab = open_with(stopover_plan())
  handle = "Stopover of trip 1 at Perto"
  tab.focus(handle)
  for _ in 0..201 { tab.press("right") }
  expect tab.attribute(handle, "aria-valuenow") == "203"
  for _ in 0..200 { tab.press("ctrl+z") }
  expect tab.attribute(handle, "aria-valuenow") == "3" and tab.is_disabled("Undo")
}

test "two tabs share the plan, and Undo in one can't erase the other's change" {
  first = open_trapped()
  second = open_tab("/")
  first.press_in(departure, "shift+left")
  second.press_in(departure, "shift+left")
  expect times(first, 1)[0] == "Fri 2 Jan, 06:00"
  expect first.is_disabled("Undo")
}

test "a drag that's under way keeps what another tab saves meanwhile" {
  first = open_trapped()
  second = open_tab("/")
  pull(first, departure, -2.0)
  second.press_in(stopover, "right")
  first.pointer_up()
  expect times(second, 1)[0] == "Fri 2 Jan, 06:00"
  expect second.attribute(stopover, "aria-valuenow") == "2"
}

test "leaving the calendar during a drag doesn't hide a trapped boat" {
  tab = open_trapped()
  pull(tab, departure, -2.0)
  tab.press_in("Calendar", "right")
  tab.pointer_up()
  expect problem_titles(tab).has("Launch is trapped at Left")
}

test "however a drag ends, the page shows the plan that's saved" {
  set_time_limit(120s)
  tab = open_with(plan_of([trip(1, at(1, 6), [2])]))
  tab.press_in(stopover, "right")
  pull(tab, each(stopover, departure), 2.0)
  (control, key) = each(
    (departure, "escape"),
    (departure, "ctrl+z"),
    (departure, "right"),
    ("Calendar", "right"),
    ("Details of trip 1", "enter"),
  )
  tab.press_in(control, key)
  tab.pointer_up()

  tab.click("Download")
  expect tab.downloads()[0].body.utf8() == tab.stored(:local, "plan")
}

test "a stopover's handle says which stop it is, to a pointer, a finger or the keys" {
  set_time_limit(120s)
  means = each(Means.pointer, Means.finger, Means.keys)
  tab = open_at_width(crowded_plan(), each(1280, 390), means: means)
  for (name, time) in [
    ("Santa Rita do Mamirauá", "Mon 18 Sep, 09:08"),
    ("São Francisco do Aiucá", "Mon 18 Sep, 12:05"),
    ("Boca do Jarauá", "Mon 18 Sep, 15:02"),
    ("Nossa Senhora de Fátima", "Tue 19 Sep, 07:15"),
  ] {
    expect ask_about(tab, "Stopover of trip 1 at {name}", means) == ["Delivers to {name} on {time}"]
  }

  expect saved_plan(tab) == crowded_plan()
  tab.click(css("h1"))
  expect tab.count(css("#tapped-tip")) == 0
}

test "a village's two stops are dragged separately, and a collecting stay counts from the pickup" {
  set_time_limit(120s)
  var plan = plan_of([trip(1, at(0, 6), [2])])
  plan.season.due_day = 7
  plan.trips[0].stops.push(Stop { place: 2, stay: 0, collects: true })
  tab = open_with(plan)
  collection = "Collecting stop of trip 1 at Left"
  for (handle, stays) in [(collection, [1, 24]), (stopover, [25, 24])] {
    pull(tab, handle, 1.0)
    tab.pointer_up()
    expect saved_plan(tab).trips[0].stops.map(stop => Int(stop.stay)) == stays
    expect tab.attribute(collection, "aria-valuetext") == "Stays 1 day, until Wed 7 Jan, 17:00"
  }
}
