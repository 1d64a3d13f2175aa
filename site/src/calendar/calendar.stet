// The calendar, with a column for each day and a row for each trip.
import ../state
import ../words
import ./lane { Lane }
import ./trip_row { TripRow }

pub view Calendar() {
  <div class="calendar">
    <div style.min-width="calc(var(--head-width) + {state.plan.season.day_count()} * 3.2rem)">
      <Days/>
      for trip in state.plan.trips {
        outing = state.outings.first_where(it => it.voyage.trip == trip.id) else continue
        <TripRow trip={trip} outing={outing}/>
      }
    </div>
  </div>
}

view Days() {
  live season = state.plan.season

  <div class="calendar-row days">
    <div class="row-head muted">
      "Daylight {words.clock(@season.dawn)} to {words.clock(@season.dusk)}"
    </div>
    <Lane class="cells">
      for day in @season.days() {
        <div class="day" class.vote={day == @season.voting_day}>
          <small>
            if day == @season.voting_day { "Vote" } else { {words.weekday(day)} }
          </small>
          {words.day_and_month(day)}
        </div>
      }
    </Lane>
  </div>
}
