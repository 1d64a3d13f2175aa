import test_tabs { BrowserTab, css }
import ../browsing {
  Means, headline, open_at_width, open_trip, open_with, problem_titles, saved_plan, times,
}
import ../example { october, september }
import ../rules/fixtures { at, set_shallows }
import ../rules/model
import ../rules/plan { Plan }
import ../rules/random_plans { random_busy_plan, random_queue_plan }
import ../rules/season { Minute }
import ../rules/still_river {
  alto, fetching_plan, fim, launch_trip, meio, perto, there_and_back, votes_plan,
  with_falling_water,
}
import ../rules/stop { collecting, ordinary }
import ../words

with test_tabs

fn choices(tab: BrowserTab) -> List<Text> { tab.texts(css(".in-hand")) }

// The buttons under the departure's fields, and any lines in their place.
fn offers(tab: BrowserTab) -> List<Text> { tab.texts(css(".when ~ :not(.remove)")) }

fn disabled_choices(tab: BrowserTab) -> List<Text> { tab.texts(css(".in-hand:disabled")) }

fn departure(tab: BrowserTab, id: Int) -> Text {
  tab.attribute("Departure of trip {id}", "aria-valuetext") else panic("it has no departure")
}

// This goes to Deliveries and back.
fn has_in_deliveries(tab: BrowserTab, village: Str, time: Str) -> Bool {
  tab.click("Deliveries")
  is_there = tab.texts(css("tbody tr")).any(row => row.starts_with(village) and row.contains(time))
  tab.click("Calendar")
  is_there
}

fn to_fim(departure: Minute) -> Plan { votes_plan([launch_trip(1, departure, [ordinary(fim)])]) }

const for_fim: List<Text> = [
  "1 day in hand Thu 28 Sep, 13:00",
  "2 days in hand Wed 27 Sep, 13:00",
  "3 days in hand Tue 26 Sep, 13:00",
]

test "days in hand count from the latest, and one Undo takes a choice back" {
  plan = to_fim(at(september(18), 6))
  tab = open_trip(plan, 1)
  expect times(tab, 1)[2] == "Fri 29 Sep, 13:00"
  expect choices(tab) == for_fim and disabled_choices(tab) == []

  tab.click(for_fim[1])
  expect times(tab, 1) == ["Wed 27 Sep, 13:00", "Sat 30 Sep, 10:00", "Fri 29 Sep, 13:00"]
  expect choices(tab) == for_fim and disabled_choices(tab) == [for_fim[1]]
  expect has_in_deliveries(tab, "Fim", "Thu 28 Sep, 14:00")

  tab.click("Undo")
  expect departure(tab, 1) == "Mon 18 Sep, 06:00"
  expect saved_plan(tab) == plan and tab.is_disabled("Undo")
}

test "a trip that's too late has the same choices, and doesn't follow its latest afterward" {
  tab = open_trip(to_fim(at(september(30), 6)), 1)
  expect problem_titles(tab).has("Fim is reached too late")
  expect choices(tab) == for_fim

  tab.click(for_fim[0])
  expect headline(tab) == "1 of 4 villages reached in time"
  expect has_in_deliveries(tab, "Fim", "Fri 29 Sep, 14:00")

  // A day at Fim doesn't move the latest, but five days there do.
  for (stay, latest) in [(24, "Fri 29 Sep, 13:00"), (120, "Thu 28 Sep, 09:00")] {
    tab.type("Hours at Fim", "{stay}")
    tab.press("tab")
    tab.reload()
    expect departure(tab, 1) == "Thu 28 Sep, 13:00" and times(tab, 1)[2] == latest
    tab.click("Details of trip 1")
  }
}

test "a choice that would be before the calendar isn't offered" {
  var plan = votes_plan([launch_trip(1, at(september(18), 6), [ordinary(alto)])])
  set_shallows(edit plan, alto, [(september(19), 70), (september(20), 60)])
  tab = open_trip(plan, 1)
  expect choices(tab) == ["1 day in hand Mon 18 Sep, 07:00"] and tab.count(css(".snag")) == 0
  tab.click(css(".in-hand"))
  expect times(tab, 1) == ["Mon 18 Sep, 07:00", "Mon 18 Sep, 17:00", "Tue 19 Sep, 07:00"]
}

test "a trip with no latest departure, or no stops, has no days in hand" {
  tab = open_trip(with_falling_water(there_and_back(at(september(30), 6), alto)), 1)
  expect tab.texts(css(".details .alert"))
    == ["No departure works with any boat. Try fewer or shorter stops."]
  expect tab.count(css(".in-hand, .snag")) == 0

  tab.click("Add trip")
  expect tab.count(css("#trip-2 .details")) == 1
  expect tab.count(css(".in-hand, .snag, .details .alert")) == 0
}

test "a trip that only collects has days in hand, and may wait for the polls" {
  tab = open_trip(fetching_plan([perto]), 2)
  expect times(tab, 2)[2] == "Tue 3 Oct, 07:00"
  tab.click("1 day in hand Mon 2 Oct, 07:00")
  expect has_in_deliveries(tab, "Perto", "Mon 2 Oct, 17:00")

  tab.click("3 days in hand Sat 30 Sep, 07:00")
  expect times(tab, 2)[0] == "Sat 30 Sep, 07:00"
  expect tab.has_text(css(".itinerary"), "Waits for the polls to close")
  expect has_in_deliveries(tab, "Perto", "Mon 2 Oct, 10:00")

  tab.type("Time shown on the map", "{at(september(27), 12) / 60}")
  expect tab.texts(css(".votes-waiting")) == ["Votes can be picked up from Sun 1 Oct, 17:00"]
}

// With 3 days, trip 2 would go first and wait for the polls, so Perto would have no equipment.
fn costs_a_delivery() -> Plan {
  var plan = fetching_plan([perto])
  plan.trips[0].departure = at(september(30), 8) / 60
  plan
}

// With 2 days, trip 2 would keep the boat until Friday, which is trip 1's last day of water.
fn costs_the_way_home() -> Plan {
  var plan = votes_plan([
    launch_trip(1, at(september(29), 6), [ordinary(alto)]),
    launch_trip(2, at(september(18), 6), [ordinary(perto)]),
  ])
  set_shallows(edit plan, alto, [(september(29), 70), (september(30), 60)])
  plan
}

// Trip 2 only stops over. With 3 days it would go first, and Meio's votes would be a day late.
fn costs_a_collection() -> Plan {
  var plan = votes_plan([
    launch_trip(1, at(october(2), 8), [collecting(meio)]),
    launch_trip(2, at(september(18), 6), [ordinary(perto)]),
  ])
  plan.carriers = Map()
  plan
}

fn costly(days: Str, loser: Int = 1) -> Text {
  "{days} in hand would make trip {loser} late, or keep it from getting home."
}

fn impossible(days: Str, until: Str) -> Text {
  "{days} in hand isn't possible: the boat couldn't leave until {until}."
}

test "a choice that would cost another trip isn't offered, and a line says why" {
  (plan, expected) = each(
    (
      costs_a_delivery(),
      [
        "1 day in hand Mon 2 Oct, 07:00",
        impossible("2 days", "Sun 1 Oct, 10:00"),
        costly("3 days"),
      ],
    ),
    (
      costs_the_way_home(),
      [
        impossible("1 day", "Sat 30 Sep, 06:00"),
        costly("2 days"),
        "3 days in hand Wed 27 Sep, 13:00",
      ],
    ),
    (
      costs_a_collection(),
      [
        "1 day in hand Wed 4 Oct, 07:00",
        impossible("2 days", "Wed 4 Oct, 06:00"),
        costly("3 days"),
      ],
    ),
  )
  expect open_trip(plan, 2).texts(css(".in-hand, .snag")) == expected
}

test "a costly choice that's already the departure is shown, but can't be gone back to" {
  var plan = costs_a_delivery()
  plan.trips[1].departure = at(september(30), 7) / 60
  tab = open_trip(plan, 2)
  expect problem_titles(tab).has("Perto is reached too late")
  expect disabled_choices(tab) == ["3 days in hand Sat 30 Sep, 07:00"]
  expect tab.texts(css(".snag")) == [impossible("2 days", "Sun 1 Oct, 10:00"), costly("3 days")]

  tab.click("1 day in hand Mon 2 Oct, 07:00")
  expect not problem_titles(tab).has("Perto is reached too late") and choices(tab).size == 1
}

// Trip 1 keeps the boat until the water is too low for trip 2, which would be trapped if it set
// out.
fn holds_up_a_trap() -> Plan {
  var plan = votes_plan([
    launch_trip(1, at(september(25), 6), [ordinary(perto)]),
    launch_trip(2, at(september(25), 7), [ordinary(alto), ordinary(meio)]),
    launch_trip(3, at(october(1), 6), [collecting(perto)]),
  ])
  set_shallows(edit plan, alto, [(september(25), 70), (september(26), 60)])
  plan
}

test "no button frees another trip to trap the boat, when votes are coming home" {
  tab = open_trip(holds_up_a_trap(), 1)
  expect times(tab, 2)[0] == "Never" and has_in_deliveries(tab, "Perto", "Mon 2 Oct, 10:00")
  expect times(tab, 1)[2] == "Sun 24 Sep, 13:00"
  expect offers(tab) == [
    "Leaving at the latest would make trip 3 late, or keep it from getting home.",
    "1 day in hand would make trip 3 late, or keep it from getting home.",
    "2 days in hand would make trip 3 late, or keep it from getting home.",
    "3 days in hand would make trip 3 late, or keep it from getting home.",
  ]

  tab.click("Details of trip 2")
  tab.type("Day of departure", "Mon 18 Sep")
  tab.type("Hour of departure", "06:00")
  tab.click("Details of trip 1")
  expect times(tab, 1)[2] == "Sat 30 Sep, 13:00"
  expect offers(tab) == [
    "Leave at the latest",
    "1 day in hand Fri 29 Sep, 13:00",
    "2 days in hand Thu 28 Sep, 13:00",
    "3 days in hand Wed 27 Sep, 13:00",
  ]
}

const all_days: List<Text> = ["1 day", "2 days", "3 days"]

fn behind_a_trip_to_fim(day: Int) -> Plan {
  votes_plan([
    launch_trip(1, at(september(day), 13), [ordinary(fim)]),
    launch_trip(2, at(september(30), 13), [ordinary(perto)]),
  ])
}

test "days in hand aren't offered if the trip would spend them waiting for its boat" {
  tab = open_trip(behind_a_trip_to_fim(27), 2)
  expect tab.is_disabled("Leave at the latest")
  expect offers(tab)[1..] == all_days.map(days => impossible(days, "Sat 30 Sep, 10:00"))

  tab.click("Details of trip 1")
  tab.type("Day of departure", "Mon 25 Sep")
  tab.click("Details of trip 2")
  expect offers(tab)[1..] == [
    "1 day in hand Fri 29 Sep, 13:00",
    "2 days in hand Thu 28 Sep, 13:00",
    impossible("3 days", "Thu 28 Sep, 10:00"),
  ]
}

test "days in hand aren't offered if the trip would spend them waiting for water at the base" {
  var plan = votes_plan([launch_trip(1, at(september(18), 6), [ordinary(alto)])])
  set_shallows(edit plan, alto, [(september(18), 50), (september(29), 60), (september(30), 70)])
  tab = open_trip(plan, 1)
  expect offers(tab)[1..] == all_days.map(days => impossible(days, "Sat 30 Sep, 06:00"))
  tab.click("Leave at the latest")
  expect departure(tab, 1) == "Sat 30 Sep, 13:00"
}

test "waiting for water after the boat has left doesn't count" {
  var plan = votes_plan([launch_trip(1, at(september(18), 6), [ordinary(meio)])])
  set_shallows(edit plan, meio, [(september(18), 50), (september(29), 60), (september(30), 70)])
  expect offers(open_trip(plan, 1))[1..] == [
    "1 day in hand Fri 29 Sep, 09:00",
    "2 days in hand Thu 28 Sep, 09:00",
    "3 days in hand Wed 27 Sep, 09:00",
  ]
}

test "waiting for dawn takes nothing from days in hand, if the latest waits for it too" {
  plan = votes_plan([
    launch_trip(1, at(september(29), 6), [collecting(perto)]),
    launch_trip(2, at(september(18), 6), [ordinary(perto)]),
  ])
  tab = open_trip(plan, 2)
  expect times(tab, 2)[2] == "Fri 29 Sep, 05:00" and choices(tab).size == 3
  tab.click("1 day in hand Thu 28 Sep, 05:00")
  expect times(tab, 2)[0] == "Thu 28 Sep, 06:00"
}

test "each choice that isn't offered has its own reason" {
  plan = votes_plan([
    launch_trip(1, at(september(30), 6), [ordinary(perto)]),
    launch_trip(2, at(october(1), 6), [collecting(fim)]),
    launch_trip(3, at(september(18), 6), [ordinary(fim)]),
  ])
  tab = open_trip(plan, 2)
  expect times(tab, 2)[2] == "Sun 1 Oct, 09:00"
  expect offers(tab) == [
    "Leave at the latest",
    impossible("1 day", "Sun 1 Oct, 06:00"),
    costly("2 days"),
    costly("3 days"),
  ]
}

test "of the trips that a choice would cost, the one with the lowest number is named" {
  // With 2 days only the trip to Perto would lose, and with 3 the trip to Alto would too.
  (to_alto, to_perto) = each((1, 2), (2, 1))
  plan = votes_plan([
    launch_trip(to_alto, at(september(29), 6), [ordinary(alto)]),
    launch_trip(to_perto, at(september(30), 6), [ordinary(perto)]),
    launch_trip(3, at(october(1), 6), [collecting(fim)]),
    launch_trip(4, at(september(18), 6), [ordinary(fim)]),
  ])
  tab = open_trip(plan, 3)
  expect times(tab, 3)[2] == "Sun 1 Oct, 09:00"
  expect offers(tab)[2..] == [costly("2 days", loser: to_perto), costly("3 days", loser: 1)]
}

test "an impossible choice that's already the departure is shown, with its line" {
  var plan = behind_a_trip_to_fim(25)
  plan.trips[1].departure = at(september(27), 13) / 60
  tab = open_trip(plan, 2)
  expect disabled_choices(tab) == ["3 days in hand Wed 27 Sep, 13:00"]
  expect offers(tab)[3..]
    == ["3 days in hand Wed 27 Sep, 13:00", impossible("3 days", "Thu 28 Sep, 10:00")]
}

// Presses each button that can be pressed, and takes it back. It gives each label and the
// departure.
fn try_each_button(tab: BrowserTab, index: Int) -> List<(Text, Int)> {
  var given = List<(Text, Int)>()
  for label in tab.texts(css(".when ~ button:enabled:not(.remove)")) {
    tab.click(label)
    given.push((label, saved_plan(tab).trips[index].departure))
    tab.click("Undo")
  }

  given
}

test "no button costs another trip what it has now, or would have without this one" {
  set_time_limit(120s)
  plan = random_queue_plan(u64(each(0..8)))
  tab = open_with(plan)
  for index, trip in plan.trips {
    tab.click("Details of trip {trip.id}")
    for (_, hour) in try_each_button(tab, index) { expect model.losers(plan, trip.id, hour) == [] }
  }
}

test "each button's days in hand are days that the boat really leaves before its latest" {
  set_time_limit(120s)
  plan = random_queue_plan(u64(each(8..16)))
  tab = open_with(plan)
  for index, trip in plan.trips {
    latest = model.working_hours(plan, trip.id).max() else continue
    last_chance = model.leaves(plan, trip.id, latest) else continue
    tab.click("Details of trip {trip.id}")
    for (label, hour) in try_each_button(tab, index) {
      days = label.cut(' ').0.to_int() else continue
      expect model.leaves(plan, trip.id, hour) is some(leaves)
        and last_chance - leaves >= days * 1440
    }
  }
}

test "each choice saves the departure that it shows and nothing else, as one step of Undo" {
  set_time_limit(120s)
  plan = random_busy_plan(u64(each(0..12)))
  tab = open_with(plan)
  for index, trip in plan.trips {
    if trip.stops.is_empty() { continue }
    tab.click("Details of trip {trip.id}")
    var expected = List<Text>()
    for choice in model.choices(plan, trip.id) {
      (days, hour) = (choice.days, choice.hour)
      label = if days == 0 {
        "Leave at the latest"
      } else {
        "{days} day{if days > 1 { "s" } else { "" }} in hand {words.moment(hour * 60)}"
      }

      if choice.snag is none or hour == trip.departure { expected.push(label) }
      if choice.snag is not none or hour == trip.departure { continue }

      var moved = copy plan
      moved.trips[index].departure = hour
      tab.click(label)
      expect saved_plan(tab) == moved
      tab.click("Undo")
      expect saved_plan(tab) == plan and tab.is_disabled("Undo")
    }

    expect tab.texts(css(".when ~ button:not(.remove)")) == expected
  }
}

test "days in hand fit a phone, and work by pointer, finger and keys" {
  set_time_limit(120s)
  means = each(Means.pointer, Means.finger, Means.keys)
  tab = open_at_width(to_fim(at(september(18), 6)), 320, means: means)
  tab.click("Details of trip 1")
  var above = tab.bounding_box("Leave at the latest")
  for choice in for_fim {
    box = tab.bounding_box(choice)
    expect box.x >= 0.0 and box.x + box.width <= 320.0 and box.y >= above.y + above.height
    expect not tab.overflows_horizontally(choice)
    above = box
  }

  match means {
    :pointer => tab.click(for_fim[1])
    :finger => tab.tap(for_fim[1])
    :keys => {
      tab.focus("Leave at the latest")
      for key in ["tab", "tab", "enter"] { tab.press(key) }
    }
  }

  expect departure(tab, 1) == "Wed 27 Sep, 13:00"
}

test "the keys go on from a choice that has just been disabled" {
  set_time_limit(120s)
  tab = open_at_width(to_fim(at(september(18), 6)), 1280)
  tab.click("Details of trip 1")
  tab.press_in(for_fim[0], "enter")
  tab.press("tab")
  expect tab.is_focused(for_fim[1])
  tab.press("space")
  expect departure(tab, 1) == "Wed 27 Sep, 13:00"
  tab.press("ctrl+z")
  expect departure(tab, 1) == "Thu 28 Sep, 13:00"
}
