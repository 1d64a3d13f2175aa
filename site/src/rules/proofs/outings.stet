// The lemmas for `sail_all`.
part of outings

proof fn follows_in_turn(outings: [Outing], journeys: [Journey], at: Int, season: Season) {
  require outings.size == journeys.size and 0 <= at < outings.size
  require every i, outing in outings { outing.journey == journeys[i] }
  require every later in 0..outings.size {
    every earlier in 0..later { goes_before(outings[earlier].voyage, outings[later].voyage) }
  }

  require follows(journeys[at], outings[at].voyage, journeys[..at], season)
  claim takes_its_turn(outings[at], outings, season)
}

proof fn the_rules_are_safe(outing: Outing, plan: Plan) {
  require is_route(outing.voyage.legs, plan.river)
  require keeps_the_rules(outing.journey, outing.voyage, plan.season)
  claim is_safe(outing, plan)
}

proof fn turns_do_not_overlap(outings: [Outing], plan: Plan) {
  require are_outings_of(outings, plan)
  claim every a, one in outings {
    every b, other in outings { a == b or not overlap(one, other) }
  }
}

proof fn each_trip_is_sailed_once(outings: [Outing], plan: Plan) {
  require every outing in outings {
    any trip in plan.trips { is_voyage_of(outing.voyage, trip, plan) }
  }

  require are_in_order(outings)
  claim outings.all_distinct(outing => outing.voyage.trip)
}
