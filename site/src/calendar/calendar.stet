// The calendar, with a column for each day and a row for each trip.
import icons { Icon }
import page
import ../focus
import ../labels
import ../playback
import ../rules/season { midnight }
import ../rules/trip_edits
import ../state
import ../words
import ./lane { Lane }
import ./trip_row { TripRow }
import ./water_row { WaterRow }

pub view Calendar() {
  var lane_width: Int? = none

  task measure {
    await next_draw()
    await page.watch_rect(
      ".days .lane",
      lane => @lane_width = lane.map(it => labels.pixel(it.width)),
    )
  }

  <div class="calendar">
    <div style.min-width="calc(var(--head-width) + {state.plan.season.day_count()} * 3.2rem)">
      <Days/>
      if state.plan.trips.is_empty() {
        <p class="no-trips">
          if state.plan.boats.is_empty() {
            "Add a boat under Boats, and then plan its first trip here."
          } else {
            "There are no trips yet. Add one, and choose where it stops."
          }
        </p>
      }
      for trip in state.plan.trips {
        outing = state.outings.first_where(it => it.voyage.trip == trip.id) else continue
        <TripRow trip={trip} outing={outing} lane_width={@lane_width}/>
      }
      for index, landing in state.plan.river.landings key index {
        if landing.reach.shallows is some(shallows) {
          <WaterRow shallows={shallows} before={landing.name}/>
        }
      }
    </div>
  </div>
}

fn add_trip() {
  id = trip_edits.next_id(state.plan)
  state.change(it => trip_edits.add_trip(edit it))
  focus.show_trip(id)
}

view Days() {
  live season = state.plan.season

  <div class="calendar-row days">
    <div class="row-head">
      <button class="primary small" disabled={state.plan.boats.is_empty()} on.click={add_trip()}>
        <Icon name={icons.plus}/>
        "Add trip"
      </button>
    </div>
    <Lane class="cells">
      for day in @season.days() {
        <button
          class="day plain"
          class.vote={day == @season.voting_day}
          class.due={day == @season.due_day}
          data-tip={
            if day == @season.due_day {
              some("Votes are due at the base by the end of this day.")
            } else {
              none
            }
          }
          aria-label="Show {words.day_name(day)} on the map"
          on.click={playback.go_to(midnight(day) + 12 * 60)}
        >
          <small>
            if day == @season.voting_day {
              "Vote"
            } else if day == @season.due_day {
              "Due"
            } else {
              {words.weekday(day)}
            }
            if day == @season.due_day { <Icon name={icons.flag}/> }
          </small>
          {words.day_and_month(day)}
        </button>
      }
    </Lane>
  </div>
}
