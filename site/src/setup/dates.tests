import test_tabs { BrowserTab, css }
import ../browsing { open_section, problem_titles, saved_plan }
import ../example { october, september }
import ../rules/fixtures { at, plan_of, trip }
import ../rules/plan { Plan }
import ../rules/still_river { alto, launch_trip, perto, still_plan, stopover_plan }
import ../rules/stop { ordinary }
import ../words

with test_tabs

// Right gets its equipment at 16:00 on 3 January.
const to_right = plan_of([trip(1, at(1, 6), [3])])

test "an earlier vote makes a delivery late, and Undo puts the form back" {
  tab = open_section(to_right, "Dates")
  tab.type("Voting day", "1970-01-03")
  tab.click("Save")
  expect problem_titles(tab).has("Right is reached too late")
  tab.click("Undo")
  expect tab.value("Voting day") == "1970-01-06"
}

test "a shorter day stops a boat that needs ten hours for a leg" {
  tab = open_section(to_right, "Dates")
  tab.type("Dawn", "06:30")
  tab.type("Dusk", "16:30")
  tab.click("Save")
  expect problem_titles(tab).has("Launch is stopped at Fork")
}

test "a departure that would be off the calendar moves onto it" {
  tab = open_section(to_right, "Dates")
  tab.type("Equipment is ready", "1970-01-04")
  tab.click("Save")
  tab.click("Calendar")
  expect tab.attribute("Departure of trip 1", "aria-valuetext") == "Sun 4 Jan, 06:00"
}

test "the organizer is told when new dates move a departure" {
  tab = open_section(to_right, "Dates")
  tab.type("Equipment is ready", "1970-01-04")
  tab.click("Save")
  expect tab.is_visible("Departures were moved to fit these dates: trip 1 to Sun 4 Jan, 06:00.")
}

test "a later first day doesn't swap a boat's trips, whichever way they're numbered" {
  (first, second, hour) = each((1, 2, "14:00"), (2, 1, "15:00"))
  plan = still_plan([
    launch_trip(first, at(september(18), 14), [ordinary(perto)]),
    launch_trip(second, at(september(19), 6), [ordinary(alto)]),
  ])
  tab = open_section(plan, "Dates")
  tab.type("Equipment is ready", "2028-09-20")
  tab.click("Save")
  tab.click("Calendar")
  expect tab.texts(css("#trip-{first} .leaves")) == ["Thu 21 Sep, 06:00"]
  expect tab.texts(css("#trip-{second} .leaves")) == ["Fri 22 Sep, 06:00"]
  expect tab.has_text(
    css(".toast"),
    "trip {first} to Wed 20 Sep, 14:00; trip {second} to Wed 20 Sep, {hour}.",
  )
}

test "new dates change nothing else but the departures that the page names" {
  set_time_limit(120s)
  before = plan_of([trip(1, at(0, 23), [2]), trip(2, at(1, 0), [3]), trip(3, at(7, 6), [1])])
  tab = open_section(before, "Dates")
  tab.type("Equipment is ready", each("1970-01-01", "1970-01-02", "1970-01-05"))
  tab.type("Boats are home by", each("1970-01-07", "1970-01-08"))
  tab.click("Save")

  after = saved_plan(tab)
  notice = tab.texts(css(".toast")).join(" ")
  var expected = Plan { ..before, season: after.season }
  for i, edit planned in expected.trips {
    if not notice.contains("trip {planned.id} ") { continue }
    moved_to = after.trips[i].departure
    expect moved_to != planned.departure
    expect notice.contains("trip {planned.id} to {words.moment(moved_to * 60)}")
    planned.departure = moved_to
  }

  expect after.trips == expected.trips and after == expected
}

test "dates that make no sense are refused, with the reason" {
  set_time_limit(120s)
  (field, typed, reason) = each(
    ("Voting day", "1970-01-01", "The equipment has to be ready before voting day."),
    ("Voting day", "1970-01-09", "The calendar can't end before voting day."),
    ("Boats are home by", "1970-04-01", "A calendar can cover at most 90 days."),
    ("Equipment is ready", "1928-09-18", "Check the years of those dates."),
    ("Dusk", "06:00", "Dusk has to come after dawn."),
  )
  tab = open_section(to_right, "Dates")
  tab.type(field, typed)
  tab.click("Save")
  expect tab.texts(css("form .alert")) == [reason]
  expect tab.is_disabled("Undo")
}

const due = "Votes are due at the base by the end of"

fn turn_votes_on() -> BrowserTab {
  tab = open_section(still_plan([]), "Dates")
  expect not tab.is_visible("Polls close") and not tab.is_visible(due)
  tab.click("Bring the votes home")
  tab
}

test "at first polls close at 17:00, and votes are due on the last day that's been entered" {
  tab = turn_votes_on()
  expect (tab.value("Polls close"), tab.value(due)) == ("17:00", "2028-10-05")
  tab.type("Boats are home by", "2028-10-04")
  tab.click("Save")
  expect saved_plan(tab).season.due_day == october(4)
  tab.click("Undo")
  expect not tab.is_checked("Bring the votes home")
}

test "a closing time and a due day that have been chosen are kept" {
  tab = turn_votes_on()
  tab.type("Polls close", "11:30")
  tab.type(due, "2028-10-01")
  for last in ["2028-10-08", "2028-10-09"] {
    tab.type("Boats are home by", last)
    tab.click("Save")
    tab.reload()
    tab.click("Dates")
    expect ["Boats are home by", "Polls close", due].map(field => tab.value(field))
      == [last, "11:30", "2028-10-01"]
  }
}

test "a due day before the vote or after the calendar is refused, unless the votes are off" {
  set_time_limit(120s)
  (field, typed, reason) = each(
    (due, "2028-09-30", "Votes can't be due before voting day."),
    (due, "2028-10-06", "Votes can't be due after the calendar ends."),
    (due, "", "Enter the day that votes are due."),
    ("Polls close", "", "Enter the time that polls close."),
  )
  tab = turn_votes_on()
  tab.type(field, typed)
  tab.click("Save")
  expect tab.texts(css("form .alert")) == [reason] and tab.is_disabled("Undo")

  tab.click("Bring the votes home")
  tab.click("Save")
  expect tab.texts(css("form .alert")) == []
}

test "turning the votes off removes the collecting stop, and forgets the closing time and due day" {
  tab = open_section(stopover_plan(), "Dates")
  tab.type("Polls close", "19:00")
  tab.click("Save")
  expect saved_plan(tab).season.closing_time == 19 * 60
  tab.click("Bring the votes home")
  tab.click("Save")
  expect tab.is_visible("1 collecting stop was removed. Undo brings it back.")

  tab.click("Bring the votes home")
  expect (tab.value("Polls close"), tab.value(due)) == ("17:00", "2028-10-05")
}
