// Accounts for every village's votes.
import ./deliveries { Delivery }
import ./outings { Outing, are_outings_of }
import ./plan { Plan }
import ./river { Place, base }
import ./season { Minute, Season, minutes_a_day }
import ./shallows { Name }

pub type Fate =
  | no_vote
  | uncollected
  | stranded(picked_up: Minute, boat: Name, at: Place)
  | late(picked_up: Minute, handed_in: Minute)
  | in_time(picked_up: Minute, handed_in: Minute)

// `trip` is the one that has the village's collecting stop, if any has.
pub data Collection { key place: Place, trip: Int?, fate: Fate }

pub fn Collection.picked_up(self) -> Minute? {
  match @fate {
    :no_vote | :uncollected => none
    :stranded(time, _, _) | :late(time, _) | :in_time(time, _) => time
  }
}

pub fn Collection.handed_in(self) -> Minute? {
  match @fate {
    :no_vote | :uncollected | :stranded(_, _, _) => none
    :late(_, time) | :in_time(_, time) => time
  }
}

// The votes have been cast, and are still in their village.
pub fn Collection.is_waiting(self, season: Season, now: Minute) -> Bool {
  has_left = @picked_up() is some(time) and time <= now
  @fate != :no_vote and now >= season.polls_close() and not has_left
}

pub fn is_picked_up(collections: [Collection], place: Place) -> Bool {
  collections.any(collection => collection.place == place and collection.picked_up() is not none)
}

// The villages whose votes a trip hands in as it lands at this time.
pub fn handed_in_at(collections: [Collection], trip: Int, time: Minute) -> List<Place> {
  collections.filter(it => it.trip == trip and it.handed_in() == time).map(it => it.place)
}

// What becomes of a village's votes, if it has any.
fn fate_of(season: Season, outings: [Outing], place: Place) -> Fate {
  for outing in outings {
    for i, passage in outing.journey.passages {
      leg = outing.voyage.legs[i]
      if leg.to != place or leg.pickup is none { continue }

      picked_up = leg.pickup_time(season, passage.arrives)
      if picked_up < season.end() { return fate_aboard(season, outing, i, picked_up) }
    }
  }

  :uncollected
}

fn fate_aboard(season: Season, outing: Outing, index: Size, picked_up: Minute) -> Fate {
  (voyage, journey) = (outing.voyage, outing.journey)
  match journey.hand_in_time(voyage, index) {
    none => :stranded(picked_up, voyage.boat.name, voyage.legs[journey.passages.size - 1].to)
    some(time) if season.is_back_in_time(time) => :in_time(picked_up, time)
    some(time) => :late(picked_up, time)
  }
}

// There's one for each delivery, or none at all if the votes aren't being brought home.
pub fn account_for_votes(
  plan: Plan,
  outings: [Outing],
  deliveries: [Delivery],
) -> List<Collection> {
  if not plan.season.brings_votes_home() { return [] }
  deliveries.map(delivery => collection_for(plan, outings, delivery))
}

fn collection_for(plan: Plan, outings: [Outing], delivery: Delivery) -> Collection {
  place = delivery.place
  fate: Fate = if delivery.fate is :in_time(_) {
    fate_of(plan.season, outings, place)
  } else {
    :no_vote
  }

  Collection { place, trip: plan.collector(place), fate }
}
