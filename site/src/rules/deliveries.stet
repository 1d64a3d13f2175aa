// Accounts for every village's equipment.
import ./outings { Outing }
import ./plan { Plan }
import ./river { Place }
import ./season { Minute, minutes_a_day }

pub type Fate = in_time(at: Minute) | late(at: Minute) | missing

// `trip` is the one that has the equipment aboard, if any has.
pub data Delivery { key place: Place, trip: Int?, fate: Fate }

// Whether a boat really lands at a village at this time, with its equipment.
spec fn hands_over(outing: Outing, place: Place, time: Minute) -> Bool {
  any i, passage in outing.journey.passages {
    passage.arrives == time and outing.voyage.legs[i].to == place and outing.voyage.legs[i].delivers
  }
}

// No village is called served unless a boat got there, or called missing if one did.
spec fn is_true(fate: Fate, plan: Plan, outings: [Outing], place: Place) -> Bool {
  match fate {
    :in_time(time) => time / minutes_a_day < plan.season.voting_day
      and any outing in outings { hands_over(outing, place, time) }
    :late(time) => time / minutes_a_day >= plan.season.voting_day
      and any outing in outings { hands_over(outing, place, time) }
    :missing => every outing in outings {
      every time: Minute { not hands_over(outing, place, time) }
    }
  }
}

fn first_handover(outings: [Outing], place: Place) -> Minute? {
  for outing in outings {
    for i, passage in outing.journey.passages {
      leg = outing.voyage.legs[i]
      if leg.to == place and leg.delivers { return passage.arrives }
    }
  }

  none
}

fn fate_of(plan: Plan, outings: [Outing], place: Place) -> Fate {
  claim is_true(result, plan, outings, place)

  time = first_handover(outings, place) else return :missing
  if plan.season.is_in_time(time) { :in_time(time) } else { :late(time) }
}

pub fn account_for(plan: Plan, outings: [Outing]) -> List<Delivery> {
  // Every village is listed, and just once, and nothing else is.
  claim every place: Place {
    if plan.river.is_village(place) {
      any delivery in result { delivery.place == place }
    }
  }

  claim every i in 1..result.size { result[i - 1].place < result[i].place }
  claim every delivery in result { plan.river.is_village(delivery.place) }

  claim every delivery in result { is_true(delivery.fate, plan, outings, delivery.place) }

  var deliveries = List<Delivery>()
  for place in 1..=plan.river.landings.size {
    if not plan.river.is_village(place) { continue }
    fate = fate_of(plan, outings, place)
    deliveries.push(Delivery { place, trip: plan.carriers.get(place), fate })
  }

  deliveries
}
