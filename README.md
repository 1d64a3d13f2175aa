# Ballot Boats Upriver

A calendar for a polling team that takes voting equipment to villages along a branching river.
Current, daylight and falling water decide whether every village is reached before voting day, and
whether the boats get home. It runs in the browser, with no server, and saves the plan there.

It's written in Stet, whose pages are experimental. It has only been tried in Chromium.

    stet run --watch    # serves it at http://127.0.0.1:8080, with Node 22.15 or later
    stet release        # writes the site to site/dist

## Using it

It opens on a made-up river, with a trapped boat, a late delivery and a forgotten village to put
right. Click a problem to go to its cause.

- **Calendar.** Each trip is drawn as a hill, with time across and distance from the base upward.
  Drag the boat to move its departure, or the end of a stopover to change the stay. The arrow keys
  move either by an hour, or by a day with Shift, and Escape drops a drag. The green strip has the
  departures that work, and sand shows where the water is too low for that boat. Open a trip to
  change its boat and stops, or to copy its itinerary for the crew.
- **The map** shows the boats and the depths at any hour. Play runs through the whole plan.
- **Deliveries** lists every village, and moves its equipment from one trip to another.
- **River, Boats and Dates** are where you enter your own figures. New starts an empty plan.
  Download and Open keep a plan as a file, and Undo takes back changes until the page is reloaded.

## The rules

From the brief:

1. A boat moves only in daylight, and starts a leg only if it can reach the next landing before dark.
2. Shallows are checked on the day that they're crossed, both out and back.
3. Every village's equipment is delivered once, or listed as missing.

Where the brief is silent, the page decides as follows.

- Landing at the very minute of dusk is too late, and so is delivering on voting day itself. Dawn
  and dusk are the same on every day.
- A leg is sailed at the boat's speed plus or minus the current, and is rounded up to a minute.
- To cross shallows, a boat needs its draft and the margin that's set under Dates.
- Depth changes evenly between readings, rounded down. The first reading holds for the days before
  it. After the last, falling water goes on falling, and rising water stays where it is.
- A boat that can't start a leg waits at its landing for dawn or for water. If it can't go on
  before the calendar ends, it's shown as stuck there, and doesn't turn back by itself. It's called
  trapped if low water stops it on the way back.
- A boat makes its trips in the order of their departures, and each waits for it to come back.
- Equipment is handed over as the boat lands for its stop, and not where it only passes by. A boat
  can carry any amount.
- A departure *works* if that trip delivers in time and gets home, without spoiling another trip
  of its boat that would have worked. Departures and stays are in whole hours.
- A calendar has at most 90 days. A trip stops at most once at each landing. A landing is reached
  from one that's listed before it, so to put one in between, use "Add a landing halfway there".
  Any shallows then stay in the farther half.

## What's proved, and what's only tested

The rules are in site/src/rules, and `stet prove` proves these for every input.

- **Daylight.** Every minute of every leg is between dawn and dusk. A leg takes as long as its
  distance, the boat's speed and the current say, and doesn't start until the last leg and its
  stopover are over.
- **Shallows.** A route runs from the base and back by neighboring landings, with the river's own
  figures for each leg. No leg starts on a day when its depth is less than the boat needs. That
  depth is the reading on a day that has one, and is never above the last reading afterward. The
  exact depths on the other days are only tested.
- **No needless waiting.** Once a trip has its boat, each leg starts at the first minute that the
  rules allow, and the boat is only called stuck if there's no such minute left.
- **One trip at a time.** Of the trips that are lined up for a boat, none starts before the last is
  home. Lining up the right trips, in the right order, is only tested.
- **Deliveries.** Each village is listed exactly once. It's in time only if a journey lands there
  with its equipment before voting day, late only if one does so later, and missing only if none
  does. Only the one trip that has a village's equipment can deliver it. That a route makes each of
  its stops, with the right stay, and hands the equipment over just once, is only tested.
- **The latest departure** is the last hour of the calendar that passes the check for a departure
  that works, and the search misses no hour that passes. That check itself is only tested.

The tests also compare journeys with a slow model on generated rivers, and make random edits to a
plan. All that the page draws or says is only tested, as are dragging, the forms, Undo, files and
having two tabs open. That the river has no loops, and that trips name real boats and landings, is
checked whenever a plan is read or changed.

    stet prove --thorough && stet test --thorough --scripts

## The code

site/src/state.stet holds the plan. The views are beside it, and in calendar/, map/, trips/ and
setup/. They use Stet's look, data tables, sortable lists and their dragging, zoomable frame, undo
history, file button, dialogs, toasts, tabs, menus, tooltips, shortcuts and icons. Three parts were
left out:

- extra/data_table isn't used for the calendar, whose rows are drawings on a scale of time.
- extra/tree_view isn't used for the river, whose figures need columns. The map shows its branches.
- extra/panes isn't used, since the page scrolls as a whole and stacks on a phone.
