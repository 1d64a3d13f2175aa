// A trip's stops, to add, remove, lengthen and put in order.
import icons { Icon }
import extra/sortable { Sortable }
import widgets/menus
import ../rules/plan { Stop, Trip }
import ../rules/river { Place }
import ../rules/trip_edits
import ../state

pub view Stops(trip: Trip) {
  live choices = state.plan.river.places().filter(place => not trip.stops_at(place))

  fn reorder(move: sortable.Move<Place>) {
    state.change(
      it => trip_edits.change_trip(
        edit it,
        trip.id,
        changed => move.apply(edit changed.stops, stop => stop.place),
      )
    )
  }

  fn add(place: Place) {
    state.change(it => trip_edits.add_stop(edit it, trip.id, place))
  }

  <div class="stack">
    <h4>"Stops, in order"</h4>
    <Sortable
      items={trip.stops}
      id={stop => stop.place}
      name={stop => state.plan.river.name(stop.place)}
      label="Stops"
      by_handle_only
      on.move={reorder(value)}
    >
      view row(stop) { <StopRow trip={trip.id} stop={stop}/> }
    </Sortable>
    // A plain <select> would add each landing that the arrow keys pass.
    <menus.Menu disabled={@choices.is_empty()}>
      view label() { <Icon name={icons.plus}/> "Add a stop" }
      for place in @choices {
        <menus.MenuItem on.click={add(place)}>{choice_name(place)}</menus.MenuItem>
      }
    </menus.Menu>
  </div>
}

fn choice_name(place: Place) -> Text {
  is_waiting = state.plan.river.is_village(place) and not state.plan.carriers.has(place)
  state.plan.river.name(place) + (if is_waiting { " (needs its equipment)" } else { "" })
}

view StopRow(trip: Int, stop: Stop) {
  live name = state.plan.river.name(stop.place)

  <div class="stop">
    <div>
      <strong>{@name}</strong>
      <small>
        if state.plan.carries(trip, stop.place) {
          "Delivers its equipment"
        } else if state.plan.river.is_village(stop.place) {
          "Stopover only. "
          <button
            class="link"
            aria-label="Deliver to {@name} on this trip"
            on.click={state.change(it => trip_edits.give_to(edit it, stop.place, trip))}
          >
            "Deliver here"
          </button>
        } else {
          "Stopover only"
        }
      </small>
    </div>
    <span class="input">
      <input
        inputmode="numeric"
        aria-label="Hours at {@name}"
        value={stop.stay}
        on.change={state.make_move(:stay(trip, stop.place, value))}
      />
      "h"
    </span>
    <button
      class="ghost icon small"
      aria-label="Remove the stop at {@name}"
      on.click={state.change(it => trip_edits.remove_stop(edit it, trip, stop.place))}
    >
      <Icon name={icons.x}/>
    </button>
  </div>
}
