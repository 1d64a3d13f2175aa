// One trip's row of the calendar.
import ../problems
import ../rules/departures { Departures, Search, goes_well }
import ../rules/outings { Outing }
import ../rules/plan { Trip }
import ../state
import ../words
import ./chart { Chart }

pub view TripRow(trip: Trip, outing: Outing) {
  live search = Search(state.plan, trip)
  live departures = @search.run()

  <section
    class="calendar-row trip"
    id="trip-{trip.id}"
    data-boat={trip.boat % 6}
    aria-label="Trip {trip.id}"
  >
    <div class="row-head">
      <h3>"Trip {trip.id} " <span class="boat-name">{outing.voyage.boat.name}</span></h3>
      <Times trip={trip} outing={outing} departures={@departures}/>
    </div>
    <Chart outing={outing} departures={@departures}/>
  </section>
}

view Times(trip: Trip, outing: Outing, departures: Departures) {
  journey = outing.journey

  if trip.stops.is_empty() {
    <p class="muted">"No stops yet"</p>
  } else {
    <dl>
      <dt>"Leaves"</dt>
      <dd class="leaves">
        if journey.passages.first() is some(first) { {words.moment(first.leaves)} } else { "Never" }
      </dd>
      <dt>"Home"</dt>
      <dd class="home" class.bad={journey.ending != :home}>
        if journey.ending == :home and journey.passages.last() is some(last) {
          {words.moment(last.arrives)}
        } else if problems.is_trapped(outing) {
          "Trapped"
        } else {
          "Doesn't finish"
        }
      </dd>
      <dt>"Latest"</dt>
      <dd class="last-chance" class.bad={departures.latest is none}>
        if departures.latest is some(hour) { {words.moment(hour * 60)} } else { "No time works" }
      </dd>
    </dl>
  }
}
