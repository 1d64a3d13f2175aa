# Reviews

## 9 January 2027, after days in hand

I found two small bugs, and no wrong time, fate or latest departure.

I tried the built page in Chromium. On 260 random plans, I compared its times, latest departures,
days in hand and Deliveries with a model of my own, and then pressed buttons at random. Nothing
differed or panicked. I also tried drags and taps, a choice made twice, the forms with mistakes and
with Brazilian numbers, two tabs, full storage, an unreadable saved plan, files that were cut short,
doubled or from a newer version, and phones from 320 to 390px. With 90 days, moving a departure took
0.3 s for 18 trips on six boats, and 1.3 s for 60 trips on three.

### Bugs

1. **Undo loses all but the last 200 changes, without saying so.**
   - Input: with a plan of your own, choose New, The example. Move trip 1's departure with 200
     presses of the arrow keys. Then Undo for as long as it's enabled.
   - Right answer: your own plan, since README.md says "Undo takes back changes until the page is
     reloaded". Or else README.md gives the limit.
   - The page: Undo stops at the example, and your plan is gone. After 199 presses it comes back. A
     change in another tab also empties Undo, which README.md doesn't say either.
2. **On a small phone, the map's time slider disappears.**
   - Input: open the example on a touch screen that's 320px wide.
   - Right answer: a slider that a finger can move, since the map is to show the boats "at any hour".
   - The page: the slider is 0px wide, and dragging there does nothing. At 360px it has 33px for 18
     days, so a move of 3px skips two days or more. Play and the calendar's day buttons still work.

### For the owner to decide

These follow the rules as they're written, but could hurt. The cases use the river and figures of
the ticket "Leave with days in hand": Launch, Perto, Alto, Meio and Fim, with stays of 2 hours.

1. **An offered departure can cost another trip something that it has now.** Should it be withheld,
   or warned of? A departure is judged against the plan *without* the trip, as you asked. But
   README.md's rule that must always hold just says "never costs another trip".
   - Shallows before Alto have 70 cm on 25 Sep and 60 cm on 26 Sep. Trip 1 leaves on Mon 25 Sep at
     06:00 for Perto. Trip 2 is to leave at 07:00 for Alto and Meio, but trip 1 holds it up until
     the water's too low, so it never leaves. Trip 3 leaves on Sun 1 Oct at 06:00, and brings
     Perto's votes back in time.
   - Choose "Leave at the latest" or "1 day in hand" for trip 1. Trip 2 now sets out and delivers,
     but Launch is trapped at Alto, trip 3 has no boat, and Perto's votes are uncollected. The
     problems only show this afterward.
2. **Days in hand may give no time in hand.** Should such a choice say when the boat would really
   leave?
   - Trip 1 leaves on Wed 27 Sep at 13:00 for Fim, and trip 2 delivers to Perto. Trip 2's latest is
     Sat 30 Sep, 13:00, and it's offered 1, 2 and 3 days. With any of them it waits for Launch, and
     leaves on Sat 30 Sep at 10:00, with three hours in hand.
   - Waiting for water does the same. If shallows before Alto have 50 cm on 18 Sep, 60 cm on 29 Sep
     and 70 cm on 30 Sep, a trip to Alto with "3 days in hand" leaves on the day of its latest.
3. **A stop's handle can hide another's.** Should they move apart? A trip leaves on Sun 1 Oct at
   06:00, collects at Perto, and then has its ordinary stop there for 1 hour. At 1400px, the second
   handle covers all but 1px of the first. The stay can still be typed.

README.md's open question stands. With Perto's equipment leaving on Sat 30 Sep at 08:00, case 5 has a
line in place of "3 days in hand", though the ticket makes no such exception.
