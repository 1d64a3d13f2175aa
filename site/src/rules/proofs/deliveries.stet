// The lemmas for `account_for_equipment`.
part of deliveries

proof fn a_voyage_delivers_once(voyage: Voyage, trip: Trip, plan: Plan, place: Place) {
  require plan.trips.has(trip) and is_voyage_of(voyage, trip, plan)
  claim every i in 0..voyage.legs.size {
    every j in 0..i {
      not (delivers_at(voyage, i, place) and delivers_at(voyage, j, place))
    }
  }

  claim (plan.carriers.get(place) == trip.id)
    == any i in 0..voyage.legs.size { delivers_at(voyage, i, place) }

  a_stop_has_one_leg(voyage, trip, plan, ordinary(place))
}

pub proof fn only_one_leg_delivers(outings: [Outing], plan: Plan, place: Place) {
  require are_outings_of(outings, plan)
  claim is_delivered_at_most_once(outings, place)

  prove every outing in outings {
    every trip in plan.trips {
      if is_voyage_of(outing.voyage, trip, plan) {
        every i in 0..outing.voyage.legs.size {
          every j in 0..i {
            not (delivers_at(outing.voyage, i, place) and delivers_at(outing.voyage, j, place))
          }
        }
      }
    }
  } by {
    a_voyage_delivers_once(outing.voyage, trip, plan, place)
  }
}

proof fn the_carrier_decides(delivery: Delivery, outings: [Outing], plan: Plan) {
  require are_outings_of(outings, plan) and is_delivered_at_most_once(outings, delivery.place)
  require delivery.trip == plan.carriers.get(delivery.place)
  require is_true_of_equipment(delivery.fate, plan, outings, delivery.place)
  claim names_its_trip(delivery, outings)

  if delivery.trip is some(id) {
    prove any trip in plan.trips { trip.id == id }
    prove any outing in outings { outing.voyage.trip == id }
    if outings.first_where(it => it.voyage.trip == id) is some(outing)
        and plan.trips.first_where(it => is_voyage_of(outing.voyage, it, plan)) is some(trip) {
      a_voyage_delivers_once(outing.voyage, trip, plan, delivery.place)
      prove every i in 0..outing.voyage.legs.size {
        if delivers_at(outing.voyage, i, delivery.place) {
          (delivery.fate == :missing) == (i >= outing.journey.passages.size)
        }
      }
    }
  }
}
