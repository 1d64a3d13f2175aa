# Reviews

## 9 January 2027, after days in hand

I found two small bugs, and no wrong time, fate or latest departure.

I tried the built page in Chromium. On 260 random plans, I compared its times, latest departures,
days in hand and Deliveries with a model of my own, and then pressed buttons at random. Nothing
differed or panicked. I also tried drags and taps, a choice made twice, the forms with mistakes and
with Brazilian numbers, two tabs, full storage, an unreadable saved plan, files that were cut short,
doubled or from a newer version, and phones from 320 to 390px. With 90 days, moving a departure took
0.3 s for 18 trips on six boats, and 1.3 s for 60 trips on three.

### Bugs

1. **Undo loses all but the last 200 changes, without saying so.**
   - Input: with a plan of your own, choose New, The example. Move trip 1's departure with 200
     presses of the arrow keys. Then Undo for as long as it's enabled.
   - Right answer: your own plan, since README.md says "Undo takes back changes until the page is
     reloaded". Or else README.md gives the limit.
   - The page: Undo stops at the example, and your plan is gone. After 199 presses it comes back. A
     change in another tab also empties Undo, which README.md doesn't say either.
2. **On a small phone, the map's time slider disappears.**
   - Input: open the example on a touch screen that's 320px wide.
   - Right answer: a slider that a finger can move, since the map is to show the boats "at any hour".
   - The page: the slider is 0px wide, and dragging there does nothing. At 360px it has 33px for 18
     days, so a move of 3px skips two days or more. Play and the calendar's day buttons still work.

### For the owner to decide

These follow the rules as they're written, but could hurt. The cases use the river and figures of
the ticket "Leave with days in hand": Launch, Perto, Alto, Meio and Fim, with stays of 2 hours.

1. **An offered departure can cost another trip something that it has now.** Should it be withheld,
   or warned of? A departure is judged against the plan *without* the trip, as you asked. But
   README.md's rule that must always hold just says "never costs another trip".
   - Shallows before Alto have 70 cm on 25 Sep and 60 cm on 26 Sep. Trip 1 leaves on Mon 25 Sep at
     06:00 for Perto. Trip 2 is to leave at 07:00 for Alto and Meio, but trip 1 holds it up until
     the water's too low, so it never leaves. Trip 3 leaves on Sun 1 Oct at 06:00, and brings
     Perto's votes back in time.
   - Choose "Leave at the latest" or "1 day in hand" for trip 1. Trip 2 now sets out and delivers,
     but Launch is trapped at Alto, trip 3 has no boat, and Perto's votes are uncollected. The
     problems only show this afterward.
2. **Days in hand may give no time in hand.** Should such a choice say when the boat would really
   leave?
   - Trip 1 leaves on Wed 27 Sep at 13:00 for Fim, and trip 2 delivers to Perto. Trip 2's latest is
     Sat 30 Sep, 13:00, and it's offered 1, 2 and 3 days. With any of them it waits for Launch, and
     leaves on Sat 30 Sep at 10:00, with three hours in hand.
   - Waiting for water does the same. If shallows before Alto have 50 cm on 18 Sep, 60 cm on 29 Sep
     and 70 cm on 30 Sep, a trip to Alto with "3 days in hand" leaves on the day of its latest.
3. **A stop's handle can hide another's.** Should they move apart? A trip leaves on Sun 1 Oct at
   06:00, collects at Perto, and then has its ordinary stop there for 1 hour. At 1400px, the second
   handle covers all but 1px of the first. The stay can still be typed.

README.md's open question stands. With Perto's equipment leaving on Sat 30 Sep at 08:00, case 5 has a
line in place of "3 days in hand", though the ticket makes no such exception.

## 9 January 2027, a second look

I found three small bugs, and no wrong time or fate. The code is the same as in the review above, so
its bugs and questions stand.

I tried the built page in Chromium, where that review hadn't. On 210 random plans, I compared the
list of problems, the copy for the crew, and the map's boats and waiting votes with a model of my
own, and checked that no name covered another, from 390 to 1900px. On 25 more, I split, edited and
removed landings in a sorted table, and undid that. Nothing differed or panicked. I also tried
sorting the tables, double clicks, Ctrl+Z in a dialog, editing a forecast, dragging stops into
another order, a browser set to Portuguese and Manaus time, blocked storage, and printing. A river
of 300 landings with 30 trips opened in 1.4 s, and moving a departure took 0.1 s.

### Bugs

Each starts from the example.

1. **Straight after a stay is typed, days in hand give a different departure from the one shown.**
   - Input: on a touch screen that's 390px wide, open trip 1 and type 50 for the hours at
     Cachoeirinha. Without pressing Enter, tap "1 day in hand, Wed 20 Sep, 11:00".
   - Right answer: the time that's tapped and the time that's saved agree, since "the departure that
     a choice shows is the one that the trip is given" must hold.
   - The page: the button says Wed 20 Sep until the finger lifts, and the trip is given Tue 19 Sep,
     11:00. That's the right day for the new stay, but it wasn't the one on offer. A mouse gets the
     same departure. If the tap is on "Copy for the crew" instead, that button moves, nothing is
     copied, and nothing says so.
2. **Removing a boat warns of the wrong loss.**
   - Input: under Boats, remove Flecha, whose one trip carries no equipment and only collects votes.
   - Right answer: the question says that votes will go uncollected, since that's all that's lost.
   - The page: it says "The equipment on its 1 trip will be listed as missing", and nothing of votes.
     No equipment goes missing, and five villages' votes become uncollected. The problems show that
     afterward.
3. **Two villages can be given names that look the same.**
   - Input: add a village named "São Raimundo" with a no-break space (U+00A0) after it, as text
     that's pasted from a web page or a spreadsheet may have.
   - Right answer: "Another landing has that name", since README.md says that no place can be given
     another's name.
   - The page: it's saved. Deliveries lists São Raimundo twice, and "São Raimundo is missing its
     equipment" is a problem while the first has its own in time. Two spaces between the words are
     accepted too.

### For the owner to decide

1. **Dates that aren't saved are dropped without a word.** Should the page warn, or keep them? Under
   Dates, change voting day to 27 Sep, and go to Calendar without pressing Save. The plan is still
   judged by 1 Oct, and the entry is gone when you go back. A changed margin is lost in the same way,
   and that's harder to notice.
2. **Printing cuts off the calendar's last days.** Should it fit the paper? Nothing promises that it
   prints. On A4, the example stops partway through 3 Oct, or 4 Oct in landscape, so the deadline
   for votes and trip 5's hand-in are missing. With the browser's backgrounds off, the sand and the
   green strip don't print either.
3. **Turning the votes off and on forgets when polls close.** Should it be kept? Save 19:00, turn
   "Bring the votes home" off and save, and turn it on again. The form offers 17:00, and the
   calendar's last day in place of the due day that you had.
