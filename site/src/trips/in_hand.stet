// The buttons that have a trip leave at its latest departure, or whole days before that.
import ../rules/choices { Choice, Snag, choices_for }
import ../rules/plan { Trip }
import ../rules/season { Hour }
import ../state
import ../words

pub view Choices(trip: Trip, latest: Hour) {
  for choice in choices_for(state.plan, trip, latest) {
    is_chosen = choice.hour == trip.departure

    if choice.snag is none or is_chosen {
      <button
        class.in-hand={choice.days > 0}
        disabled={is_chosen}
        on.click={state.make_move(:departure(trip.id, choice.hour))}
      >
        if choice.days == 0 {
          "Leave at the latest"
        } else {
          "{name_of(choice)} "
          <span>{words.moment(choice.hour * 60)}</span>
        }
      </button>
    }
    if choice.snag is some(snag) { <p class="snag muted">"{name_of(choice)} {reason(snag)}"</p> }
  }
}

fn name_of(choice: Choice) -> Text {
  if choice.days == 0 { return "Leaving at the latest" }
  "{choice.days.with_noun("day", "days")} in hand"
}

fn reason(snag: Snag) -> Text {
  match snag {
    :costs(trip) => "would make trip {trip} late, or keep it from getting home."
    :waits(until) => "isn't possible: the boat couldn't leave until {words.moment(until)}."
  }
}
