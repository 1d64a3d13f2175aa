// What opens under a trip's row: its boat, its departure and its stops.
import icons { Icon }
import widgets/toasts
import ../rules/departures { Departures }
import ../rules/outings { Outing }
import ../rules/plan { Plan, Trip }
import ../rules/trip_edits
import ../state
import ../words
import ./in_hand { Choices }
import ./itinerary { Itinerary }
import ./stops { Stops }

pub view Details(trip: Trip, outing: Outing, working: Departures) {
  fn remove() {
    state.change(it => trip_edits.remove_trip(edit it, trip.id))
    toasts.show("Trip {trip.id} was removed. Undo brings it back.")
  }

  <div class="details">
    <div class="stack">
      <h4>"Boat and departure"</h4>
      <label>
        <span class="sr-only">"Boat"</span>
        <select value={trip.boat} on.change={set_boat(trip.id, value)}>
          for boat in state.plan.boats {
            <option value={boat.id}>
              "{boat.name} ({boat.speed} km/h, {boat.draft} cm draft)"
            </option>
          }
        </select>
      </label>
      <DepartureFields trip={trip}/>
      if not trip.stops.is_empty() { <Advice trip={trip} working={working}/> }
      <button class="ghost small remove" on.click={remove()}>
        <Icon name={icons.trash_2}/>
        "Remove trip"
      </button>
    </div>
    <Stops trip={trip}/>
    <Itinerary outing={outing}/>
  </div>
}

fn set_boat(trip: Int, boat: Int) {
  state.change(it => trip_edits.change_trip(edit it, trip, changed => changed.boat = boat))
}

view DepartureFields(trip: Trip) {
  (day, hour) = (Int(trip.departure) / 24, Int(trip.departure) % 24)

  <div class="when">
    <select
      aria-label="Day of departure"
      value={day}
      on.change={state.make_move(:departure(trip.id, value * 24 + hour))}
    >
      for choice in state.plan.season.days() {
        <option value={choice}>{words.day_name(choice)}</option>
      }
    </select>
    <select
      aria-label="Hour of departure"
      value={hour}
      on.change={state.make_move(:departure(trip.id, day * 24 + value))}
    >
      for choice in 0..24 {
        <option value={choice}>{words.clock(choice * 60)}</option>
      }
    </select>
  </div>
}

// Offers the latest departure and days in hand, or else the boats with which there would be one.
view Advice(trip: Trip, working: Departures) {
  live able_boats = departures.able_boats(state.plan, trip)

  if working.latest is some(hour) {
    <Choices trip={trip} latest={hour}/>
  } else if @able_boats.is_empty() {
    <p class="alert warning">"No departure works with any boat. {remedy(state.plan, trip)}"</p>
  } else {
    <p class="alert warning">
      "No departure works with this boat. Try {@able_boats.map(boat => Text(boat.name)).join(" or ")}."
    </p>
  }
}

// No change to the stays would help with a leg that the trip's boat can never sail.
fn remedy(plan: Plan, trip: Trip) -> Text {
  voyage = plan.voyage(trip)
  for leg in voyage.legs {
    named = "the leg from {plan.river.name(leg.from)} to {plan.river.name(leg.to)}"
    match leg.first_start(voyage.boat, plan.season, plan.season.start()) {
      :stopped_by(:strong_current) =>
        return "{voyage.boat.name} can't beat the current on {named}. Try a faster boat."
      :stopped_by(:too_far_for_a_day) => return "{voyage.boat.name} can't sail {named} in a day. Try a landing in between, or a faster boat."
      :stopped_by(:low_water | :end_of_calendar) | :at(_, _) => continue
    }
  }

  "Try fewer or shorter stops."
}
