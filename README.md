# Ballot Boats Upriver

This page is a calendar for a polling team that takes voting equipment to villages along a branching
river. You enter the river, the boats and their trips. The page works out from the current, the
daylight and the falling water whether every village is reached before voting day, and whether the
votes and the boats get home. It runs in the browser, with no server, and saves the plan there.

It's written in Stet, whose pages are experimental, and it has only been tried in Chromium. To start
it, you need Stet and Node 22.15 or later. Run this in the project's folder, and then open
http://127.0.0.1:8080.

    stet run --watch

To put it on a host, run `stet release`, which writes the site to site/dist.

## Using it

### From the example to all clear

The page opens on a made-up river, and says "7 of 9 villages reached in time" above a list of four
problems. Clicking a problem takes you to its cause. If you've already changed the plan, first choose
**New**, **The example** and **Replace the plan**.

1. Click **Dona Flor is trapped at Santa Luzia**, which opens trip 1, and then **Leave at the
   latest**. The trip now leaves on Thu 21 Sep, 11:00, and is home on Thu 28 Sep, 14:08.
2. Click **Bom Jesus is reached too late**, which opens trip 3, and then **Leave at the latest**. The
   page says "8 of 9 villages reached in time", and adds "Bom Jesus's votes are uncollected".
3. In the same trip, click **Collect on the way home**. The page says "Votes back in time from 8 of 9
   villages".
4. Click **Ponta Alegre is missing its equipment**, which opens Deliveries. In that village's row,
   choose **Trip 4, Andorinha** under **Carried by**. The page says "9 of 9 villages reached in
   time", and one problem is left, "Ponta Alegre's votes are uncollected".
5. In the same row, choose **Trip 4, Andorinha** under **Collected by**. The page says "Every village
   has its equipment, all the votes are back in time, and every boat gets home."

### Entering your own river

1. Choose **New**, **Empty plan** and **Replace the plan**.
2. Under **Dates**, enter the days, the daylight, the margin of water under the keel, and when polls
   close and votes are due. Then click **Save**. Do this first, since new trips and depth readings
   start from these dates.
3. Under **River**, name the base, and add the landings, working outward from it. A landing that has
   voters is a village. Its form also takes any shallows on the way there, with their depths.
4. Under **Boats**, add each boat with its speed and its draft.
5. Under **Calendar**, click **Add trip**, choose its boat, and add its stops. **Collect on the way
   home** adds the stops for the votes.
6. Work through the problems until the page is all clear. **Download** keeps the plan as a file, and
   **Open** reads one back.

### What the page shows

- **The calendar** draws each trip as a hill, with time across and distance from the base upward. The
  green strip has the departures that work, and sand shows where the water is too low for that boat.
  A circle is a delivery, a diamond is a pickup, a ballot box is a hand-in, and the double line is
  when votes are due. Drag the boat to move its departure, or the end of a stopover to change the
  stay. The arrow keys move either by an hour, or by a day with Shift, and Escape drops a drag.
- **A trip's details** open when you click its name. There you can change its boat and its stops,
  have it leave at the latest or with days in hand, and copy its itinerary for the crew.
- **The map** shows the boats, the depths and the votes that still wait, at any hour. Play runs
  through the whole plan.
- **Deliveries** lists every village, with when its equipment lands and when its votes are handed in.
  It's also where you move either of those to another trip.

## Limits

- Undo keeps the last 200 changes. It's emptied by a reload, and by a change in another tab.
- One stop's handle can hide another's. The stay can still be typed.
- Two places can have names that look the same, if they differ by a no-break space or a doubled one.
- Entries under Dates that aren't saved are dropped without warning when you go to another of the
  page's tabs.
- Turning "Bring the votes home" off and on forgets the closing time and the due day.
- Printing on A4 cuts off the calendar's last days. With the browser's backgrounds off, it leaves
  out the sand and the green strip too.

## What must always hold

The first three are from the brief, SPEC.md.

1. A boat moves only in daylight, and starts a leg only if it can reach the next landing before dark.
2. Shallows are checked on the day that they're crossed, both out and back.
3. Every village's equipment is delivered once, or listed as missing.
4. Each village's votes are handed in at most once, or listed with why not. None are picked up
   before polls close.
5. With "Bring the votes home" on, all clear means that every village's votes are back in time.
6. No departure that the page offers *costs another trip*. That means that it takes away no timely
   delivery, timely collection or way home that the other trip would have without this one, whatever
   other problems that trip has. A button also takes away none that the other trip has now.
7. A button for the latest departure or for days in hand gives the trip the departure that it shows.
   It changes nothing else in the saved plan, and one Undo takes it back.
8. Days in hand that can be chosen give at least that many days at the base.

## The other rules

Where the brief is silent, the page decides as follows.

### The river and its water

- A landing is reached from one that's listed before it, so to put one in between, use "Add a landing
  halfway there". Any shallows then stay in the farther half.
- No place can be given another's name, even with different capitals or accents. Spaces count, as
  under Limits.
- To cross shallows, a boat needs its draft and the margin that's set under Dates.
- Depth changes evenly between readings, rounded down. The first reading holds for the days before
  it. After the last, falling water goes on falling, and rising water stays where it is.

### Sailing

- A leg is sailed at the boat's speed plus or minus the current, and is rounded up to a minute.
  Dawn and dusk are the same on every day, and landing at the very minute of dusk is too late.
- A boat makes its trips in the order of their departures, or of their numbers if those tie. Each
  waits for it to come back. A trip that's waiting at the base for water holds up the next, since
  the order is the organizer's to choose. One that can never leave the base doesn't.
- A boat that can't start a leg waits at its landing for dawn or for water. If it can't go on before
  the calendar ends, it's shown as stuck there, and doesn't turn back by itself. It's called trapped
  if low water stops it on a leg toward the base.
- A boat that's stopped partway through a trip makes no later trips, even if it's stopped at the base.
- The reason that it's stuck is the first of these that's true: it can't beat the current, the leg
  is too long for a day's light, the calendar has no light left for the leg, or the water is too low
  whenever there's light.
- If a boat is stopped on a leg away from the base, its problem also names the first of the shallows
  between it and the base to become too low for the rest of the calendar, and the first such day. On
  a tie it's the nearest to the boat.

### Stops

- A *collecting stop* is for a village's votes, and any other is an *ordinary stop*. A trip has at
  most one ordinary stop at each landing, and a village has at most one collecting stop in the whole
  plan. A trip may have both at one village, and two in a row have no leg between them.
- Stops are made in their order, each with its own stay. A collecting stop waits for the polls to
  close, and its stay begins then. So an ordinary stop that comes straight after one hands over the
  equipment too late.
- Departures and stays are in whole hours, and a new stop has a stay of 2 hours.
- A new ordinary stop goes before all of its trip's collecting stops, and a new collecting stop after
  all the ordinary ones, each where it adds the least distance. On a tie, villages are served on the
  way out, and votes are collected on the way home.
- "Collect on the way home" adds a collecting stop for each village that the trip delivers to and no
  trip collects from, as one step of Undo.
- A village's equipment and its votes are moved separately, and the trip that had either loses just
  that stop. A landing that stops being a village loses its collecting stop.

### Equipment and votes

- A village's equipment is ashore, or on one trip that has an ordinary stop there. It's handed over
  as that stop begins, and not where the boat only passes by. Voting day itself is too late. A boat
  can carry any amount.
- Votes are picked up as the collecting stop's stay begins, even in the dark. They're handed in when
  that boat next lands at the base, even in passing.
- A village's votes are the first of these that fits: *no vote*, if its equipment is late or missing;
  *uncollected*, if nothing picks them up within the calendar; *stranded*, if they're never handed
  in; *late*; or *in time*. Uncollected, stranded and late votes are each a problem.
- Where there's no vote, the boat still calls and waits, but the page shows nothing to hand in.

### Departures that work

- A departure *works* if the trip gets home, makes all of its deliveries in time, hands in all of its
  collections on time, and costs no other trip. Here a collection counts whether or not its village
  voted. The green strip, the latest departure and the other boats that are suggested all go by this.
- A departure that works may still delay another trip. Unlike a button, it may even lose something
  that's in time now, if this trip was all that kept another from setting out and trapping the boat.
- If no boat has a departure that works, the advice names the first leg that the trip's own boat
  could never sail, because of its length or its current. If there's none, it's to try fewer or
  shorter stops.
- A departure that's dragged, or moved by the arrow keys, skips the night.

### Leaving at the latest, or with days in hand

- Days in hand are 1, 2 and 3 days before the trip's latest departure, at the same hour, wherever
  its departure is now. One that would be before the calendar's first day is left out. A trip with
  no stops, or no latest departure, has no buttons.
- A button sets the departure once. The trip doesn't follow its latest afterward.
- A button that would cost another trip isn't offered, whatever else would be gained. A line in its
  place names the lowest-numbered trip that would lose.
- Otherwise, days in hand aren't offered unless the boat would really leave the base that many whole
  days before it would really leave at the latest. A line in their place says when it could leave.
  Waits after it has left don't count.
- A button that's already the trip's departure is shown, but disabled, with any line.

### Dates

- A calendar has at most 90 days.
- "Bring the votes home" is on in new plans, and off in older ones. At first polls close at 17:00,
  and votes are due at the base by the end of the calendar's last day. A due day before voting day or
  after the calendar is refused. Turning it off removes every collecting stop and says so, as one
  step of Undo.
- New dates never change the order of a boat's trips. A departure that's off the calendar moves to
  the same hour of the nearest day. A trip that would then get ahead of the one before it is put off
  to the first hour that keeps it behind, and if that's past the calendar's end, it and any in its
  way come back just enough to fit. The page names each departure that changed. If the calendar has
  too few hours for that, which takes over 48 trips on one boat, that boat's departures don't move.

### Editing and saving

- The page follows a stay, or the base's name, as it's typed. It's saved as one step of Undo at
  Enter, when its field is left, or just before any other change. An entry that isn't valid changes
  nothing, and a change in another tab drops one that's still being typed.
- A new trip or boat takes the number after the highest. If a file has the highest that there can be,
  it takes the first that's free.
- Removing a boat that has trips asks first, and counts the villages whose equipment they carry, and
  those where they collect.
- A plan that has equipment on a trip that doesn't stop at its village is refused as damaged. If it
  was saved before that was checked, it's opened with that equipment ashore.
- If the saved plan can't be read, the page shows the example, with a warning that offers the text as
  a file, exactly as it was. Each such text has its own warning, which stays through edits and
  reloads until it's dismissed. Dismissing it deletes the text.

### Drawing the calendar and the map

- A trip's row has sand on every day that's too low for its boat. The sand is striped, and says
  "other branch", when the boat is at that height on another branch and so isn't crossing it.
- No name on the calendar or the map covers another, or is covered by a handle. Where there's no
  room, it's shortened or left out, and pointing at its mark or handle, tapping that, or tabbing to
  it gives it in full. A late delivery's mark and handle are always colored. The words "latest",
  "Trapped" and "Stopped" move out of the handles' way too, and get their room before any name.
- The map's names are the same size at any zoom, so zooming in makes room for more of them.
- On the map, a village's votes wait from the close of the polls until they're picked up.
- The map's time slider is at least 200px wide on any screen from 320px up.

## What's proved, and what's only tested

This command checks the proofs, and then runs all the tests.

    stet prove --thorough && stet test --thorough --scripts

### Proved

These are proved for every plan, of the functions that the page calls.

- **Trips.** Each of the plan's trips is sailed exactly once, with its own boat and departure. It
  goes from the base to each stop in order and back, by neighboring landings and with no detour. It
  has the river's own figures for each leg, and the right stay at each stop.
- **Daylight.** Every minute of every leg is between dawn and dusk. A leg takes as long as its
  distance, the boat's speed and the current say, and doesn't start until the last leg, its stays
  and any wait for the polls are over.
- **Shallows.** No boat is on a stretch, out or back, on a day when its depth is less than the boat
  needs. The depth on every day is the one that the rule above gives.
- **One trip at a time.** No boat is on two trips at once. A trip waits for its own boat's earlier
  trips and no others, and has no boat just if one of those left and didn't finish.
- **No needless waiting.** Once a trip has its boat, each leg starts at the first minute that the
  rules allow. The boat is only stuck if there's no such minute left, and the obstacle that's named
  is the true one. It's called trapped just if its next leg leads toward the base, and it still has
  the light for that but never the water.
- **Deliveries.** Each village is listed exactly once, and its equipment is never delivered twice.
  It's in time if it's handed over before voting day, and late if it's handed over after that day
  begins. It's missing just if it has no trip, or that trip doesn't get that far.
- **Votes.** When they're brought home, each village's are listed exactly once, and never collected
  twice. They're picked up when the rule above says, and never before polls close, and handed in at
  that trip's next landing at the base. They're called no vote, uncollected, stranded, late or in
  time just as the rule above says, and stranded votes have the right boat and place.
- **Departures that work.** An hour is said to work just if the trip works once it's moved there. The
  latest departure is the last of those hours. The boats that can be suggested are just those with
  which there's such an hour.
- **The latest, and days in hand.** The choices are the latest and 1, 2 and 3 days before it, at the
  same hour, except for any before the calendar. Moving the trip to one sets its departure to that
  very hour, and changes nothing else. One is offered just if it works, costs no other trip by a
  button's stricter measure, and has the boat really leave the base that many days sooner than at the
  latest. Otherwise the reason is the right one, with the lowest trip to lose or the time that the
  boat would leave.
- **No village loses.** After a departure that works, every village's equipment and votes are in time
  if they would be without this trip. After a button's, so are all that are in time now.
- **The list of problems** is empty just if every village is served in time, every trip sails all of
  its legs, and no votes are uncollected, stranded or late. So if the votes are brought home, it's
  only empty when every village's are back in time. Where there are several problems, that it lists
  them all is only tested.
- **Shallows that close behind a stopped boat.** The day that's given is the first from which they're
  too low for the rest of the calendar. Choosing which shallows to name is only tested.
- **Names.** The room that's found for a name is inside the drawing, and clear of all the room that
  was already taken. That the page draws its names and handles in just that room is only tested.
- **Edits to trips.** Moving a departure changes nothing else. Removing a trip leaves its equipment
  ashore, and changes no other trip. Removing a stop leaves every other stop in its order, with its
  stay. There's always an unused number for a new trip or boat.
- **Edits to what's carried.** Adding a stop, removing one, or giving a village to a trip loads or
  unloads that village's equipment as it should, and no other's. Moving votes changes no equipment
  and no ordinary stop, and moving equipment changes no collecting stop.
- **New dates** keep each boat's trips in their order. They change nothing about a trip but its
  departure, except that turning the votes off removes its collecting stops.

### Checked as the page runs

The proofs don't rule out a panic, except in finding an unused number. They rest on these facts,
which are checked whenever a plan is read or changed. That no edit fails them is only tested.

- The river has no loops, a forecast's readings are in order, and the due day is in range.
- No trip's or boat's number is used twice.
- A trip has a real boat and stops at real landings, with no stop twice.
- Equipment is only on a trip with an ordinary stop at its village.
- A collecting stop is its village's only one, in a plan that brings the votes home.

### Only tested

- All that the page draws or says is only tested. That includes the map, the itinerary, the words of
  each problem and each piece of advice, and the example at the top of this file.
- Tests check that the page only lets you press the buttons that are offered, that each saves the
  departure that it shows, and that a trip with no stops has none. They also check that the trip
  that's named in a button's place is never the trip itself.
- Dragging, typing, the forms, the warning for removing a boat, Undo, files, opening an older or
  unreadable plan, and having two tabs open are only tested.
- So is what the other edits do to a trip's stops, including where a new one goes and what becomes of
  them when equipment or votes are moved. So are "Collect on the way home", and the edits to a stay,
  a trip's boat, the fleet and the river.
- Tests check which hour new dates move a departure to, and that it's on the calendar.
- Looking up a landing by its number, and whether it's a village, is only tested. The claims use the
  same lookups as the code, so they wouldn't catch a slip there.

The tests also have a slow model of a whole plan (site/src/rules/model.tests), which calls none of
the rules' code. On random plans, it's compared with the journeys, the fates, the departures that
work and the buttons' choices, and with the times, the choices and the tally that the page shows.

## The code

The rules are plain functions in site/src/rules, with their claims. Most of their lemmas are in
proofs/ there. Keep each spec function, and the slow model, apart from the code that it checks, so
that one slip can't change both.

| Files in site/src/rules | What they have | The main claims are on |
|-|-|-|
| river, shallows, season | The river, its depths and the dates | `River.way`, `Shallows.depth_on` |
| stop, legs | When a stop is made, and when a leg may start | `end_time`, `Leg.first_start` |
| plan | What's saved, and each trip's route | `Plan.voyage` |
| journeys, outings | The sailing of each boat's trips in turn | `sail_all` |
| deliveries, collections | What becomes of the equipment and the votes | `account_for_equipment`, `account_for_votes` |
| outcome | All that comes of a plan, in one call | `outcome_of` |
| successes | What a departure has to achieve and to spare | `successes_in`, `losses` |
| departures | The search for departures that work | `offers_what_works` |
| choices | The buttons for the latest and days in hand | `choices_for`, `offers_what_costs_nothing`, `days_in_hand_are_real` |
| harm | The proof that no village loses | `departures_do_no_harm`, `choices_do_no_harm` |
| moves, trip_edits, river_edits, setup_edits | The changes that can be made to a plan | `remove_stop`, `set_season` |

The rest is in site/src. The claims about the all clear are in problems.stet, and those about placing
names are in labels.stet. state.stet holds the plan, its Undo, and the drafts that are shown but not
yet saved. typed_field.stet says when a typed one is saved. The views are beside those files, and in
calendar/, map/, trips/ and setup/.

A file's tests are beside it. They open the page with the helpers in browsing.tests, and build their
plans with rules/fixtures.tests, rules/still_river.tests and rules/random_plans.tests.

The views use Stet's look, data tables, sortable lists and their dragging, zoomable frame, undo
history, file button, dialogs, toasts, tabs, menus, tooltips, shortcuts and icons. The tooltips
don't answer a finger, so tapped_tip.stet shows the same words in a floating panel. Three parts were
left out:

- extra/data_table isn't used for the calendar, whose rows are drawings on a scale of time.
- extra/tree_view isn't used for the river, whose figures need columns. The map shows its branches.
- extra/panes isn't used, since the page scrolls as a whole and stacks on a phone.
