// The form for a landing, the water that leads to it, and the forecast for any shallows there.
import time
import ../rules/river { Direction, Kilometers, Landing, Place, Reach, River, Speed, Voters }
import ../rules/river_edits
import ../rules/season { Centimeters }
import ../rules/shallows { Name, Reading, Shallows, is_forecast }
import ../state
import ../words
import ./forecast_fields { ForecastFields }
import ./parts { FormButtons, FormDialog, Mistake }

data TypedReading { date: time.Date, depth: Centimeters }

data Entries {
  name: Name,
  voters: Voters?,
  from: Place,
  lies: Direction,
  distance: Kilometers,
  current: Speed,
  shallows_name: Name?,
  readings: List<TypedReading>,
}

fn landing_from(entries: Entries) -> Landing {
  shallows = if entries.readings.is_empty() { none } else { some(shallows_from(entries)) }
  Landing {
    name: entries.name.trim(),
    voters: entries.voters,
    reach: Reach {
      from: entries.from,
      lies: entries.lies,
      distance: entries.distance,
      current: entries.current,
      shallows,
    },
  }
}

fn shallows_from(entries: Entries) -> Shallows {
  var readings = List<Reading>()
  for typed in entries.readings {
    day = words.day_from(typed.date)
      else fail Mistake { message: "Check the year of {typed.date}." }
    readings.push(Reading { day, depth: typed.depth })
  }

  readings.sort_by(reading => reading.day)
  if not is_forecast(readings) {
    fail Mistake { message: "Two readings are for the same day." }
  }

  Shallows { name: entries.shallows_name?.trim() else "The shallows", readings }
}

// `river` is as it was when the form was opened, and `place` is none for a new landing.
pub view LandingForm(river: River, place: Place?, on.close) {
  live landing = place.map(it => copy river.landing(it))
  var mistake: Text? = none

  fn check(entries: Entries) {
    if state.plan.river != river {
      fail Mistake { message: "The river was changed in another tab. Cancel, and open this again." }
    }

    if not river_edits.is_name_free(river, entries.name, place) {
      fail Mistake { message: "Another landing has that name." }
    }
  }

  fn save(entries: Entries) {
    changed = {
      check(entries)
      landing_from(entries)
    } catch error {
      @mistake = error.message
      return
    }

    state.change(it => river_edits.put_landing(edit it, place, changed))
    on.close()
  }

  <FormDialog
    title={if place is none { "Add a landing" } else { "Edit the landing" }}
    on.close={on.close()}
  >
    // allow(unchecked-edit): `check` refuses if the river has changed since the form was opened.
    <form on.submit={save(form)}>
      <div class="fields">
        <label>"Name" <input name="name" autocomplete="off" value={@landing?.name}/></label>
        <label>
          "Voters, if it's a village"
          <input name="voters" inputmode="numeric" value={@landing?.voters}/>
        </label>
        <label>
          "Reached from"
          <select name="from" value={@landing?.reach.from else river.landings.size}>
            for other in 0..(place else (river.landings.size + 1)) {
              <option value={other}>{river.name(other)}</option>
            }
          </select>
        </label>
        <label>
          "From there it lies"
          <select name="lies" value={(@landing?.reach.lies else Direction.upstream).name}>
            for direction in Direction.all {
              <option value={direction.name}>{direction.name}</option>
            }
          </select>
        </label>
        <label>
          "Distance by river, km"
          <input name="distance" inputmode="numeric" value={@landing?.reach.distance}/>
        </label>
        <label>
          "Current, km/h"
          <input name="current" inputmode="decimal" value={@landing?.reach.current}/>
        </label>
      </div>
      <ForecastFields shallows={@landing?.reach.shallows}/>
      if @mistake is some(message) { <p class="alert danger" role="alert">{message}</p> }
      <FormButtons on.cancel={on.close()}/>
    </form>
  </FormDialog>
}
