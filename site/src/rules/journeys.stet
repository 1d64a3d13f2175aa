// Sails a trip leg by leg, and a boat's trips one after another.
import ./legs { Boat, Leg, Obstacle, is_stopped_by, may_start }
import ./river { base }
import ./season { Hour, Minute, Season }
import ./stop { free_at }

// What a trip asks of its boat. The legs are shared, since the search for departures copies a
// voyage for every hour that it tries.
pub data Voyage { trip: Int, boat: Boat, departure: Hour, legs: Frozen<List<Leg>> }

pub data Passage { leaves: Minute, arrives: Minute }

// With `no_boat`, the trip never begins, since its boat is stuck on an earlier one.
pub type Ending = home | stopped(Obstacle) | no_boat

// What comes of a voyage. There's a passage for each of its legs, for as far as the boat gets.
// `ready` is when the trip and its boat are both ready to go.
pub data Journey { ready: Minute, passages: List<Passage>, ending: Ending }

// When the boat is ready for the leg at `index`, once any stops before it have ended.
pub spec fn ready_at(journey: Journey, voyage: Voyage, season: Season, index: Int) -> Int {
  if index == 0 { return journey.ready }
  free_at(voyage.legs[index - 1].stops, season, journey.passages[index - 1].arrives)
}

pub fn Journey.ready_for(self, voyage: Voyage, season: Season, index: Size) -> Minute {
  claim result == ready_at(self, voyage, season, index)

  if index == 0 { return @ready }
  voyage.legs[index - 1].ready_time(season, @passages[index - 1].arrives)
}

// After the leg at `index`, the one at `landing` is the first that the boat sails to the base.
pub spec fn is_next_at_base(journey: Journey, voyage: Voyage, index: Int, landing: Int) -> Bool {
  0 <= index < landing < journey.passages.size
    and landing < voyage.legs.size
    and voyage.legs[landing].to == base
    and every between in index + 1..landing { voyage.legs[between].to != base }
}

// Votes are handed in when the boat next lands at the base, even in passing. This is for those that
// are picked up after the leg at `index`.
pub fn Journey.hand_in_time(self, voyage: Voyage, index: Size) -> Minute? {
  claim match result {
    some(time) => any landing, passage in @passages {
      is_next_at_base(self, voyage, index, landing) and passage.arrives == time
    }
    none => every later in index + 1..@passages.size { voyage.legs[later].to != base }
  }

  for later in index + 1..@passages.size {
    if voyage.legs[later].to == base { return @passages[later].arrives }
  }

  none
}

// Each leg is sailed in order, at the boat's real speed, and with light and water. A boat only
// counts as home if it has sailed them all.
pub spec fn keeps_the_rules(journey: Journey, voyage: Voyage, season: Season) -> Bool {
  journey.passages.size <= voyage.legs.size
    and (journey.ending != :home or journey.passages.size == voyage.legs.size)
    and journey.ready >= voyage.departure * 60
    and every i, passage in journey.passages {
      may_start(voyage.legs[i], voyage.boat, season, passage.leaves)
        and voyage.legs[i].minutes(voyage.boat) == passage.arrives - passage.leaves
        and passage.leaves >= ready_at(journey, voyage, season, i)
    }
}

// The boat never dawdles, and is only stopped if there's no time at which it could go on, by the
// obstacle that's named.
pub spec fn presses_on(journey: Journey, voyage: Voyage, season: Season) -> Bool {
  sailed = journey.passages.size
  sailed <= voyage.legs.size
    and every i, passage in journey.passages {
      every minute in ready_at(journey, voyage, season, i)..passage.leaves {
        not may_start(voyage.legs[i], voyage.boat, season, minute)
      }
    }
    and match journey.ending {
      :home => sailed == voyage.legs.size
      :stopped(obstacle) => sailed < voyage.legs.size
        and is_stopped_by(
          obstacle,
          voyage.legs[sailed],
          voyage.boat,
          season,
          ready_at(journey, voyage, season, sailed),
        )
      :no_boat => false
    }
}

pub fn Voyage.sail(self, season: Season, boat_is_free: Minute) -> Journey {
  claim keeps_the_rules(result, self, season) and presses_on(result, self, season)
  claim result.ready == max(@departure * 60, boat_is_free)

  // Whatever the rule of the river says, nobody is out on the water in the dark.
  claim every passage in result.passages {
    every minute in passage.leaves..=passage.arrives { season.dawn <= minute % 1440 < season.dusk }
  }

  var journey = Journey { ready: max(@departure * 60, boat_is_free), passages: [], ending: :home }
  for index, leg in @legs {
    match leg.first_start(@boat, season, journey.ready_for(self, season, index)) {
      :at(leaves, arrives) => journey.passages.push(Passage { leaves, arrives })
      :stopped_by(obstacle) => return Journey { ..journey, ending: :stopped(obstacle) }
    }
  }

  journey
}

// The boat has left the base, and doesn't finish its trip.
pub spec fn is_stranded(journey: Journey) -> Bool {
  not journey.passages.is_empty() and journey.ending != :home
}

// When the boat lands for the last time, or 0 if it never leaves.
pub spec fn last_landing(journey: Journey) -> Int { journey.passages.last()?.arrives else 0 }

// A trip has no boat if one before it was stranded. Otherwise it's ready at its departure, or as
// the boat comes back if that's later, and presses on from there.
pub spec fn follows(journey: Journey, voyage: Voyage, earlier: [Journey], season: Season) -> Bool {
  if any other in earlier { is_stranded(other) } {
    return journey.ending == :no_boat and journey.passages.is_empty()
  }

  presses_on(journey, voyage, season)
    and every other in earlier { last_landing(other) <= journey.ready }
    and (journey.ready == voyage.departure * 60
      or any other in earlier { last_landing(other) == journey.ready })
}

// Sails one boat's voyages in the order given. Each waits for the boat to come back from the last.
pub fn sail_in_turn(voyages: [Voyage], season: Season) -> List<Journey> {
  claim result.size == voyages.size
  claim every i, journey in result { keeps_the_rules(journey, voyages[i], season) }

  claim every i, journey in result { follows(journey, voyages[i], result[..i], season) }

  // A boat is never on two trips at once.
  claim every later in 0..result.size {
    every earlier in 0..later { is_back_for(result[earlier], result[later]) }
  }

  var journeys = List<Journey>()
  var boat_is_free: Minute? = 0
  for voyage in voyages {
    invariant every earlier in journeys {
      if earlier.passages.last() is some(back) and boat_is_free is some(since) {
        earlier.ending == :home and back.arrives <= since
      }
    }

    invariant (boat_is_free is none) == any earlier in journeys { is_stranded(earlier) }
    invariant if boat_is_free is some(since) {
      since == 0 or any earlier in journeys { last_landing(earlier) == since }
    }

    free = boat_is_free else {
      journeys.push(Journey { ready: voyage.departure * 60, passages: [], ending: :no_boat })
      continue
    }

    journey = voyage.sail(season, free)
    if journey.passages.last() is some(last) {
      boat_is_free = if journey.ending == :home { max(free, last.arrives) } else { none }
    }

    journeys.push(journey)
  }

  journeys
}

pub spec fn is_back_for(earlier: Journey, later: Journey) -> Bool {
  back = earlier.passages.last() else return true
  out = later.passages.first() else return true
  earlier.ending == :home and back.arrives <= out.leaves
}
