// The buttons that have a trip leave whole days before its latest departure.
import ../rules/departures { Departures }
import ../rules/plan { Trip }
import ../state
import ../words

pub view DaysInHand(trip: Trip, departures: Departures) {
  for choice in departures.days_in_hand(state.plan.season) {
    name = "{choice.days.with_noun("day", "days")} in hand"
    is_chosen = choice.hour == trip.departure

    // No departure that's offered may cost another trip anything.
    if choice.works or is_chosen {
      <button
        class="in-hand"
        disabled={is_chosen}
        on.click={state.make_move(:departure(trip.id, choice.hour))}
      >
        "{name} "
        <span>{words.moment(choice.hour * 60)}</span>
      </button>
    }
    if not choice.works {
      <p class="costly muted">
        "{name} would make another of this boat's trips late, or keep it from getting home."
      </p>
    }
  }
}
