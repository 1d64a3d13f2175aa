// Accounts for every village's equipment.
import ./journeys { Voyage }
import ./legs { handover_at }
import ./outings { Outing, are_outings_of }
import ./plan { Plan, Trip, a_stop_has_one_leg, is_voyage_of }
import ./river { Place }
import ./season { Minute, Season, minutes_a_day }
import ./stop { ordinary }

part proofs/deliveries

pub type Fate = in_time(at: Minute) | late(at: Minute) | missing

// `trip` is the one that has the equipment aboard, if any has.
pub data Delivery { key place: Place, trip: Int?, fate: Fate }

// Whether a boat really begins its stop at a village at this time, with its equipment.
spec fn hands_over(outing: Outing, season: Season, place: Place, time: Minute) -> Bool {
  any i, passage in outing.journey.passages {
    handover_at(outing.voyage.legs[i], season, passage.arrives) == time
      and outing.voyage.legs[i].to == place
      and outing.voyage.legs[i].delivers
  }
}

// No village is called served unless a boat got there, or called missing if one did.
pub spec fn is_true_of_equipment(fate: Fate, plan: Plan, outings: [Outing], place: Place) -> Bool {
  match fate {
    :in_time(time) => time / minutes_a_day < plan.season.voting_day
      and any outing in outings { hands_over(outing, plan.season, place, time) }
    :late(time) => time / minutes_a_day >= plan.season.voting_day
      and any outing in outings { hands_over(outing, plan.season, place, time) }
    :missing => every outing in outings {
      every i in 0..outing.journey.passages.size { not delivers_at(outing.voyage, i, place) }
    }
  }
}

spec fn delivers_at(voyage: Voyage, index: Int, place: Place) -> Bool {
  voyage.legs[index].to == place and voyage.legs[index].delivers
}

// No two legs of the whole plan deliver to this place, whether or not their boats get that far.
pub spec fn is_delivered_at_most_once(outings: [Outing], place: Place) -> Bool {
  every a, one in outings {
    every b, other in outings {
      every i in 0..one.voyage.legs.size {
        every j in 0..other.voyage.legs.size {
          if delivers_at(one.voyage, i, place) and delivers_at(other.voyage, j, place) {
            a == b and i == j
          }
        }
      }
    }
  }
}

// The trip that's named has a leg that delivers there, and the equipment is missing just if the
// boat never sails that leg. Equipment that has no trip is missing.
spec fn names_its_trip(delivery: Delivery, outings: [Outing]) -> Bool {
  id = delivery.trip else return delivery.fate == :missing
  any outing in outings {
    outing.voyage.trip == id and any i in 0..outing.voyage.legs.size {
      delivers_at(outing.voyage, i, delivery.place)
        and (delivery.fate == :missing) == (i >= outing.journey.passages.size)
    }
  }
}

fn first_handover(outings: [Outing], season: Season, place: Place) -> Minute? {
  for outing in outings {
    for i, passage in outing.journey.passages {
      leg = outing.voyage.legs[i]
      if leg.to == place and leg.delivers { return leg.handover_time(season, passage.arrives) }
    }
  }

  none
}

fn fate_of(plan: Plan, outings: [Outing], place: Place) -> Fate {
  claim is_true_of_equipment(result, plan, outings, place)

  time = first_handover(outings, plan.season, place) else return :missing
  if plan.season.is_in_time(time) { :in_time(time) } else { :late(time) }
}

pub fn account_for_equipment(plan: Plan, outings: [Outing]) -> List<Delivery> {
  proved require are_outings_of(outings, plan)

  // Every village is listed, and just once, and nothing else is.
  claim every place: Place {
    if plan.river.is_village(place) {
      any delivery in result { delivery.place == place }
    }
  }

  claim every i in 1..result.size { result[i - 1].place < result[i].place }
  claim every delivery in result { plan.river.is_village(delivery.place) }

  claim every delivery in result {
    is_true_of_equipment(delivery.fate, plan, outings, delivery.place)
  }

  claim every delivery in result {
    delivery.trip == plan.carriers.get(delivery.place) and names_its_trip(delivery, outings)
  }

  var deliveries = List<Delivery>()
  for place in 1..=plan.river.landings.size {
    if not plan.river.is_village(place) { continue }
    fate = fate_of(plan, outings, place)
    delivery = Delivery { place, trip: plan.carriers.get(place), fate }
    proof only_one_leg_delivers(outings, plan, place)
    proof the_carrier_decides(delivery, outings, plan)
    deliveries.push(delivery)
  }

  deliveries
}
