// One trip's row of the calendar.
import icons { Icon }
import ../boat_colors { color_of }
import ../focus
import ../rules/departures { Departures, Search }
import ../rules/outings { Outing }
import ../rules/plan { Trip }
import ../state
import ../trips/details { Details }
import ../words
import ./chart { Chart }

pub view TripRow(trip: Trip, outing: Outing, lane_width: Int?) {
  live search = Search(state.plan, trip)
  live departures = @search.run()
  live is_open = focus.open_trip == trip.id

  <section id="trip-{trip.id}" data-boat={color_of(trip.boat)} aria-label="Trip {trip.id}">
    <div class="calendar-row trip">
      <div class="row-head">
        <h3>
          <button
            id="toggle-{trip.id}"
            class="plain"
            aria-label="Details of trip {trip.id}"
            aria-expanded={@is_open}
            on.click={focus.toggle_trip(trip.id)}
          >
            <span>"Trip {trip.id} " <span class="boat-name">{outing.voyage.boat.name}</span></span>
            <Icon name={icons.chevron_down}/>
          </button>
        </h3>
        <Times trip={trip} outing={outing} departures={@departures}/>
      </div>
      <Chart outing={outing} departures={@departures} width={lane_width}/>
    </div>
    if @is_open {
      <Details trip={trip} outing={outing} working={@departures}/>
    }
  </section>
}

view Times(trip: Trip, outing: Outing, departures: Departures) {
  journey = outing.journey

  if trip.stops.is_empty() {
    <p class="muted">"No stops yet"</p>
  } else {
    <dl>
      <dt>"Leaves"</dt>
      <dd class="leaves">
        if journey.passages.first() is some(first) { {words.moment(first.leaves)} } else { "Never" }
      </dd>
      <dt>"Home"</dt>
      <dd class="home" class.bad={journey.ending != :home}>
        if journey.ending == :home and journey.passages.last() is some(last) {
          {words.moment(last.arrives)}
        } else if outing.is_trapped() {
          "Trapped"
        } else {
          "Doesn't finish"
        }
      </dd>
      <dt>"Latest"</dt>
      <dd class="last-chance" class.bad={departures.latest is none}>
        if departures.latest is some(hour) { {words.moment(hour * 60)} } else { "No time works" }
      </dd>
    </dl>
  }
}
