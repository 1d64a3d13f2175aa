// The lemmas for the account of the votes.
part of collections

pub proof fn only_one_leg_collects(outings: [Outing], plan: Plan, place: Place) {
  require are_outings_of(outings, plan)
  claim is_collected_at_most_once(outings, place)

  prove every outing in outings {
    every trip in plan.trips {
      if is_voyage_of(outing.voyage, trip, plan) {
        is_made_at_most_once(outing.voyage.legs, collecting(place))
          and every i in 0..outing.voyage.legs.size {
            if collects_at(outing.voyage, i, place) { trip.collects_at(place) }
          }
      }
    }
  } by {
    a_stop_has_one_leg(outing.voyage, trip, plan, collecting(place))
  }

  prove every one in plan.trips {
    every other in plan.trips {
      if one.collects_at(place) and other.collects_at(place) { one.id == other.id }
    }
  }
}
