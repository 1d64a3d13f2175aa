// The lemmas for `departures_do_no_harm` and `choices_do_no_harm`.
part of harm

spec fn is_delivered_in_time(outings: [Outing], season: Season, place: Place) -> Bool {
  any outing in outings {
    achieves(outing.voyage, outing.journey, season, :in_time(outing.voyage.trip, place))
  }
}

proof fn in_time_is_a_success(delivery: Delivery, outings: [Outing], plan: Plan) {
  require is_true_of_equipment(delivery.fate, plan, outings, delivery.place)
  require is_delivered_at_most_once(outings, delivery.place)
  claim (delivery.fate is :in_time(_)) == is_delivered_in_time(outings, plan.season, delivery.place)
}

spec fn is_collected_in_time(outings: [Outing], season: Season, place: Place) -> Bool {
  any outing in outings {
    achieves(outing.voyage, outing.journey, season, :collected(outing.voyage.trip, place))
  }
}

proof fn back_in_time_is_a_success(collection: Collection, outings: [Outing], season: Season) {
  require is_true_of_votes(collection.fate, season, outings, collection.place)
  require is_collected_at_most_once(outings, collection.place)
  require every outing in outings { keeps_the_rules(outing.journey, outing.voyage, season) }
  claim (collection.fate is :in_time(_, _))
    == is_collected_in_time(outings, season, collection.place)
}

spec fn has_true_votes(outcome: Outcome, plan: Plan) -> Bool {
  outcome.collections.size <= outcome.deliveries.size
    and every i, collection in outcome.collections {
      accounts_for(collection, outcome.deliveries[i], plan, outcome.outings)
    }
    and every place: Place { is_collected_at_most_once(outcome.outings, place) }
    and every outing in outcome.outings {
      keeps_the_rules(outing.journey, outing.voyage, plan.season)
    }
}

proof fn successes_keep_the_votes(before: Outcome, plan: Plan, after: Outcome, changed: Plan) {
  require has_true_votes(before, plan) and has_true_votes(after, changed)
  require plan.season == changed.season and keeps_its_equipment(before, after)
  require keeps_its_successes(before.outings, after.outings, plan.season)
  claim keeps_its_votes(before, after)

  prove every was in before.collections {
    every now in after.collections {
      if now.place == was.place and was.fate is :in_time(_, _) { now.fate is :in_time(_, _) }
    }
  } by {
    back_in_time_is_a_success(was, before.outings, plan.season)
    back_in_time_is_a_success(now, after.outings, plan.season)
  }
}

proof fn kept_successes_keep_the_villages(plan: Plan, changed: Plan) {
  require plan.season == changed.season
  claim if sail_all(plan) returns sailed
      and sail_all(changed) returns resailed
      and keeps_its_successes(sailed, resailed, plan.season) {
    keeps_its_villages(plan, changed)
  }

  if outcome_of(plan) returns before
      and outcome_of(changed) returns after
      and keeps_its_successes(before.outings, after.outings, plan.season) {
    // Equipment that was in time is a success of some trip.
    prove every was in before.deliveries {
      (was.fate is :in_time(_)) == is_delivered_in_time(before.outings, plan.season, was.place)
    } by {
      in_time_is_a_success(was, before.outings, plan)
    }

    // That success is kept, so the equipment is still in time.
    prove every now in after.deliveries {
      (now.fate is :in_time(_)) == is_delivered_in_time(after.outings, plan.season, now.place)
    } by {
      in_time_is_a_success(now, after.outings, changed)
    }

    successes_keep_the_votes(before, plan, after, changed)
  }
}
