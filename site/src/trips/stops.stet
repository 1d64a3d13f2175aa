// A trip's stops, to add, remove, lengthen and put in order.
import icons { Icon }
import extra/sortable { Sortable }
import widgets/menus
import ../rules/plan { Trip }
import ../rules/river { Place }
import ../rules/stop { Stop, StopId }
import ../rules/trip_edits
import ../state
import ../typed_field { TypedField }

pub view Stops(trip: Trip) {
  live choices = state.plan.river.places().filter(place => not trip.has_ordinary_stop_at(place))
  live uncollected =
    state.plan.river.places().filter(place => trip_edits.needs_collecting(state.plan, place))

  fn reorder(move: sortable.Move<StopId>) {
    state.change(
      it => trip_edits.change_trip(
        edit it,
        trip.id,
        changed => move.apply(edit changed.stops, stop => stop.id()),
      )
    )
  }

  fn add(place: Place) {
    state.change(it => trip_edits.add_ordinary_stop(edit it, trip.id, place))
  }

  fn collect_at(place: Place) {
    state.change(it => trip_edits.add_collecting_stop(edit it, trip.id, place))
  }

  <div class="stack">
    <h4>"Stops, in order"</h4>
    <Sortable
      items={trip.stops}
      id={stop => stop.id()}
      name={stop => stop_name(stop)}
      label="Stops"
      by_handle_only
      on.move={reorder(value)}
    >
      view row(stop) { <StopRow trip={trip.id} stop={stop}/> }
    </Sortable>
    // A plain <select> would add each landing that the arrow keys pass.
    <menus.Menu disabled={@choices.is_empty() and @uncollected.is_empty()}>
      view label() { <Icon name={icons.plus}/> "Add a stop" }
      for place in @choices {
        <menus.MenuItem on.click={add(place)}>{choice_name(place)}</menus.MenuItem>
      }
      for place in @uncollected {
        <menus.MenuItem on.click={collect_at(place)}>
          "Collect the votes at {state.plan.river.name(place)}"
        </menus.MenuItem>
      }
    </menus.Menu>
    if state.plan.season.brings_votes_home() {
      <button
        disabled={trip_edits.left_to_collect(state.plan, trip).is_empty()}
        on.click={state.change(it => trip_edits.collect_on_the_way_home(edit it, trip.id))}
      >
        <Icon name={icons.vote}/>
        "Collect on the way home"
      </button>
    }
  </div>
}

fn choice_name(place: Place) -> Text {
  is_waiting = state.plan.river.is_village(place) and not state.plan.carriers.has(place)
  state.plan.river.name(place) + (if is_waiting { " (needs its equipment)" } else { "" })
}

// It tells a village's two stops apart.
fn stop_name(stop: Stop) -> Text {
  state.plan.river.name(stop.place) + (if stop.collects { " for its votes" } else { "" })
}

view StopRow(trip: Int, stop: Stop) {
  live name = state.plan.river.name(stop.place)

  <div class="stop">
    <div>
      <strong>{@name}</strong>
      <small>
        if stop.collects {
          "Collects its votes"
        } else if state.plan.carries(trip, stop.place) {
          "Delivers its equipment"
        } else if state.plan.river.is_village(stop.place) {
          "Stopover only. "
          <button
            class="link"
            aria-label="Deliver to {@name} on this trip"
            on.click={state.change(it => trip_edits.give_equipment_to(edit it, stop.place, trip))}
          >
            "Deliver here"
          </button>
        } else {
          "Stopover only"
        }
      </small>
    </div>
    <StayField trip={trip} stop={stop}/>
    <button
      class="ghost icon small"
      aria-label="Remove the stop at {stop_name(stop)}"
      on.click={state.change(it => trip_edits.remove_stop(edit it, trip, stop.id()))}
    >
      <Icon name={icons.x}/>
    </button>
  </div>
}

view StayField(trip: Int, stop: Stop) {
  var hours = stop.stay

  <TypedField
    class="input"
    entry={edit @hours}
    draft={entry => :move(:stay(trip, stop.id(), entry))}
    shown={stop.stay}
  >
    <input inputmode="numeric" aria-label="Hours at {stop_name(stop)}" value={edit @hours}/>
    "h"
  </TypedField>
}
