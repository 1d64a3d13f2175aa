// The form for the season: its dates, its daylight, its margin of safety and when votes are due.
import json
import time
import widgets/toasts
import ../rules/plan { Trip }
import ../rules/season { Centimeters, MinuteOfDay, Season, max_days }
import ../rules/setup_edits
import ../state
import ../words
import ./parts { Mistake }

data Entries {
  first: time.Date,
  vote: time.Date,
  last: time.Date,
  dawn: time.TimeOfDay,
  dusk: time.TimeOfDay,
  margin: Centimeters,
  brings_votes_home: Bool,
  closing: time.TimeOfDay?,
  due: time.Date?,
}

fn season_from(entries: Entries) -> Season {
  days = [entries.first, entries.vote, entries.last].filter_map(date => words.day_from(date))
  [first_day, voting_day, last_day] = days
    else fail Mistake { message: "Check the years of those dates." }
  (dawn, dusk) = (minutes_of(entries.dawn), minutes_of(entries.dusk))
  if voting_day <= first_day {
    fail Mistake { message: "The equipment has to be ready before voting day." }
  }

  if last_day < voting_day {
    fail Mistake { message: "The calendar can't end before voting day." }
  }

  if last_day - first_day >= max_days {
    fail Mistake { message: "A calendar can cover at most {max_days} days." }
  }

  if dusk <= dawn { fail Mistake { message: "Dusk has to come after dawn." } }
  season = Season { first_day, voting_day, last_day, dawn, dusk, margin: entries.margin }
  if entries.brings_votes_home { with_votes(season, entries) } else { season }
}

fn with_votes(season: Season, entries: Entries) -> Season {
  closing = entries.closing else fail Mistake { message: "Enter the time that polls close." }
  due = entries.due else fail Mistake { message: "Enter the day that votes are due." }
  due_day = due.day_number()
  if due_day < season.voting_day {
    fail Mistake { message: "Votes can't be due before voting day." }
  }

  if due_day > season.last_day {
    fail Mistake { message: "Votes can't be due after the calendar ends." }
  }

  Season { ..season, closing_time: minutes_of(closing), due_day }
}

fn minutes_of(of_day: time.TimeOfDay) -> MinuteOfDay { Int(of_day.hour) * 60 + of_day.minute }

// A warning stays until it's dismissed, since those trips have to be looked at again.
fn report(moved: [Trip]) {
  if moved.is_empty() {
    toasts.show("The dates and daylight were saved.", kind: :success)
    return
  }

  moves = moved.map(trip => "trip {trip.id} to {words.moment(trip.departure * 60)}").join("; ")
  toasts.show("Departures were moved to fit these dates: {moves}.", kind: :warning, duration: 0s)
}

fn report_lost_stops(before: [Trip]) {
  count = before.sum(trip => trip.stops.count(stop => stop.collects))
  if count == 0 { return }

  removed = count.with_noun("collecting stop was", "collecting stops were")
  them = if count == 1 { "it" } else { "them" }
  toasts.show("{removed} removed. Undo brings {them} back.", kind: :warning, duration: 0s)
}

pub view Dates() {
  // The form starts over when the season changes some other way, as by Undo.
  <DatesForm key={json.encode(state.plan.season)} season={state.plan.season}/>
}

view DatesForm(season: Season) {
  var mistake: Text? = none
  var brings_votes_home = season.brings_votes_home()

  // Until there's a due day, its field follows this.
  var last_date = words.date_of(season.last_day)

  fn save(entries: Entries) {
    @mistake = none
    changed = season_from(entries) catch error {
      @mistake = error.message
      return
    }

    before = copy state.plan.trips
    state.change(it => setup_edits.set_season(edit it, changed))
    report(
      state.plan.trips.filter(
        trip => not before.any(was => was.id == trip.id and was.departure == trip.departure)
      )
    )
    if not changed.brings_votes_home() { report_lost_stops(before) }
  }

  <form on.submit={save(form)}>
    <div class="fields">
      <label>
        "Equipment is ready"
        <input name="first" type="date" value={words.date_of(season.first_day)}/>
      </label>
      <label>
        "Voting day" <input name="vote" type="date" value={words.date_of(season.voting_day)}/>
      </label>
      <label>
        "Boats are home by"
        <input
          name="last"
          type="date"
          value={words.date_of(season.last_day)}
          on.input={@last_date = value}
        />
      </label>
      <label>"Dawn" <input name="dawn" type="time" value={words.clock(season.dawn)}/></label>
      <label>"Dusk" <input name="dusk" type="time" value={words.clock(season.dusk)}/></label>
      <label>
        "Water under the keel, cm" <input name="margin" inputmode="numeric" value={season.margin}/>
      </label>
    </div>
    <p class="muted">
      "Equipment has to land before voting day begins. Depth readings keep their own dates when these change. So do departures, unless they'd be off the calendar, or out of their boat's order."
    </p>
    <label>
      <input
        name="brings_votes_home"
        type="checkbox"
        checked={season.brings_votes_home()}
        on.change={@brings_votes_home = checked}
      />
      "Bring the votes home"
    </label>
    // These stand in for the two fields while they aren't drawn.
    <input type="hidden" name="closing"/>
    <input type="hidden" name="due"/>
    if @brings_votes_home {
      <div class="fields">
        <label>
          "Polls close" <input name="closing" type="time" value={words.clock(season.closing_time)}/>
        </label>
        <label>
          "Votes are due at the base by the end of"
          <input
            name="due"
            type="date"
            value={season.due_day.map(day => words.date_of(day)) else @last_date}
          />
        </label>
      </div>
    }
    if @mistake is some(message) { <p class="alert danger" role="alert">{message}</p> }
    <footer><button class="primary">"Save"</button></footer>
  </form>
}
