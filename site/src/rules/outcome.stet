// All that comes of a plan: how each trip goes, and what becomes of the equipment and the votes.
import ./collections {
  Collection, account_for_votes, is_collected_at_most_once, only_one_leg_collects,
}
import ./deliveries {
  Delivery, account_for_equipment, is_delivered_at_most_once, only_one_leg_delivers,
}
import ./outings { Outing, sail_all }
import ./plan { Plan }
import ./river { Place }

pub data Outcome {
  outings: List<Outing>,
  deliveries: List<Delivery>,
  collections: List<Collection>,
}

// The page gets all three from one call, which is how a proof knows that they're of the same plan.
pub fn outcome_of(plan: Plan) -> Outcome {
  claim result.outings == sail_all(plan)
    and result.deliveries == account_for_equipment(plan, sail_all(plan))
  claim result.collections == account_for_votes(plan, result.outings, result.deliveries)

  // So the first handover or pickup, which is the one that's listed, never hides a second.
  claim every place: Place { is_delivered_at_most_once(result.outings, place) }
  claim every place: Place { is_collected_at_most_once(result.outings, place) }

  outings = sail_all(plan)
  prove every place: Place { is_delivered_at_most_once(outings, place) } by {
    only_one_leg_delivers(outings, plan, place)
  }

  prove every place: Place { is_collected_at_most_once(outings, place) } by {
    only_one_leg_collects(outings, plan, place)
  }

  deliveries = account_for_equipment(plan, outings)
  Outcome { collections: account_for_votes(plan, outings, deliveries), deliveries, outings }
}
