// Accounts for every village's votes.
import ./deliveries { Delivery }
import ./journeys { Voyage, is_next_at_base }
import ./legs { pickup_at }
import ./outings { Outing, are_outings_of }
import ./plan { Plan, a_stop_has_one_leg, is_made_at_most_once, is_voyage_of }
import ./river { Place, base }
import ./season { Minute, Season, minutes_a_day }
import ./shallows { Name }
import ./stop { collecting }

part proofs/collections

pub type Fate =
  | no_vote
  | uncollected
  | stranded(picked_up: Minute, boat: Name, at: Place)
  | late(picked_up: Minute, handed_in: Minute)
  | in_time(picked_up: Minute, handed_in: Minute)

// `trip` is the one that has the village's collecting stop, if any has.
pub data Collection { key place: Place, trip: Int?, fate: Fate }

pub fn Collection.picked_up(self) -> Minute? {
  match @fate {
    :no_vote | :uncollected => none
    :stranded(time, _, _) | :late(time, _) | :in_time(time, _) => time
  }
}

pub fn Collection.handed_in(self) -> Minute? {
  match @fate {
    :no_vote | :uncollected | :stranded(_, _, _) => none
    :late(_, time) | :in_time(_, time) => time
  }
}

// The votes have been cast, and are still in their village.
pub fn Collection.is_waiting(self, season: Season, now: Minute) -> Bool {
  has_left = @picked_up() is some(time) and time <= now
  @fate != :no_vote and now >= season.polls_close() and not has_left
}

pub fn is_picked_up(collections: [Collection], place: Place) -> Bool {
  collections.any(collection => collection.place == place and collection.picked_up() is not none)
}

// The villages whose votes a trip hands in as it lands at this time.
pub fn handed_in_at(collections: [Collection], trip: Int, time: Minute) -> List<Place> {
  collections.filter(it => it.trip == trip and it.handed_in() == time).map(it => it.place)
}

pub spec fn collects_at(voyage: Voyage, index: Int, place: Place) -> Bool {
  voyage.legs[index].to == place and voyage.legs[index].collects()
}

// No two legs of the whole plan collect at this place, whether or not their boats get that far.
pub spec fn is_collected_at_most_once(outings: [Outing], place: Place) -> Bool {
  every a, one in outings {
    every b, other in outings {
      every i in 0..one.voyage.legs.size {
        every j in 0..other.voyage.legs.size {
          if collects_at(one.voyage, i, place) and collects_at(other.voyage, j, place) {
            a == b and i == j
          }
        }
      }
    }
  }
}

spec fn pickup_after(outing: Outing, season: Season, index: Int) -> Int {
  pickup_at(outing.voyage.legs[index], season, outing.journey.passages[index].arrives)
}

// The boat sails the leg at `index`, and then picks up this village's votes within the calendar.
spec fn picks_up(outing: Outing, season: Season, index: Int, place: Place) -> Bool {
  collects_at(outing.voyage, index, place)
    and pickup_after(outing, season, index) / minutes_a_day <= season.last_day
}

spec fn hands_in(outing: Outing, index: Int, time: Minute) -> Bool {
  any landing, passage in outing.journey.passages {
    is_next_at_base(outing.journey, outing.voyage, index, landing) and passage.arrives == time
  }
}

// This is what becomes of the votes that are picked up after the leg at `index`.
spec fn is_true_aboard(fate: Fate, season: Season, outing: Outing, index: Int) -> Bool {
  (legs, sailed) = (outing.voyage.legs, outing.journey.passages.size)
  match fate {
    :no_vote | :uncollected => false
    :stranded(picked_up, boat, at) => picked_up == pickup_after(outing, season, index)
      and boat == outing.voyage.boat.name
      and at == legs[sailed - 1].to
      and every later in index + 1..sailed { legs[later].to != base }
    :late(picked_up, time) | :in_time(picked_up, time) => picked_up
        == pickup_after(outing, season, index)
      and hands_in(outing, index, time)
      and (fate is :in_time(_, _)) == (season.due_day is some(due) and time / minutes_a_day <= due)
  }
}

pub spec fn is_true_of_votes(fate: Fate, season: Season, outings: [Outing], place: Place) -> Bool {
  if fate == :uncollected {
    return every outing in outings {
      every i in 0..outing.journey.passages.size { not picks_up(outing, season, i, place) }
    }
  }

  any outing in outings {
    any i in 0..outing.journey.passages.size {
      picks_up(outing, season, i, place) and is_true_aboard(fate, season, outing, i)
    }
  }
}

// A village has no vote just if its equipment is late or missing. Any other fate is the true one.
pub spec fn accounts_for(
  collection: Collection,
  delivery: Delivery,
  plan: Plan,
  outings: [Outing],
) -> Bool {
  collection.place == delivery.place
    and collection.trip == plan.collector(delivery.place)
    and (collection.fate == :no_vote) == (delivery.fate is not :in_time(_))
    and (collection.fate == :no_vote
      or is_true_of_votes(collection.fate, plan.season, outings, delivery.place))
}

// What becomes of a village's votes, if it has any.
fn fate_of(season: Season, outings: [Outing], place: Place) -> Fate {
  claim is_true_of_votes(result, season, outings, place)

  for outing in outings {
    for i, passage in outing.journey.passages {
      leg = outing.voyage.legs[i]
      if leg.to != place or not leg.collects() { continue }

      picked_up = leg.pickup_time(season, passage.arrives)
      if picked_up < season.end() { return fate_aboard(season, outing, i, picked_up) }
    }
  }

  :uncollected
}

fn fate_aboard(season: Season, outing: Outing, index: Size, picked_up: Minute) -> Fate {
  (voyage, journey) = (outing.voyage, outing.journey)
  match journey.hand_in_time(voyage, index) {
    none => :stranded(picked_up, voyage.boat.name, voyage.legs[journey.passages.size - 1].to)
    some(time) if season.is_back_in_time(time) => :in_time(picked_up, time)
    some(time) => :late(picked_up, time)
  }
}

// There's one for each delivery, or none at all if the votes aren't being brought home.
pub fn account_for_votes(
  plan: Plan,
  outings: [Outing],
  deliveries: [Delivery],
) -> List<Collection> {
  claim result.size == if plan.season.due_day is none { 0 } else { deliveries.size }
  claim every i, collection in result { accounts_for(collection, deliveries[i], plan, outings) }

  // Whatever the rules say, no votes leave a village while its polls are still open.
  claim every collection in result {
    if collection.picked_up() is some(time) {
      time >= plan.season.voting_day * 1440 + plan.season.closing_time
    }
  }

  if not plan.season.brings_votes_home() { return [] }
  deliveries.map(delivery => collection_for(plan, outings, delivery))
}

fn collection_for(plan: Plan, outings: [Outing], delivery: Delivery) -> Collection {
  claim accounts_for(result, delivery, plan, outings)

  place = delivery.place
  fate: Fate = if delivery.fate is :in_time(_) {
    fate_of(plan.season, outings, place)
  } else {
    :no_vote
  }

  Collection { place, trip: plan.collector(place), fate }
}
