// The two things that can be dragged in time: a trip's departure, and the end of a stopover.
import ./plan { Plan, Trip }
import ./season { Hour, Season }
import ./stop { StopId, max_hours }

pub type Move = departure(trip: Int, hour: Int) | stay(trip: Int, stop: StopId, hours: Int)

// One trip leaves at this hour, and nothing else has changed.
pub spec fn is_moved(moved: Plan, plan: Plan, id: Int, hour: Hour) -> Bool {
  moved.season == plan.season
    and moved.river == plan.river
    and moved.boats == plan.boats
    and moved.carriers == plan.carriers
    and moved.trips
      == plan.trips.map(it => if it.id == id { Trip { ..it, departure: hour } } else { it })
}

// A move that overshoots goes as far as it can. One whose trip or stop has gone does nothing.
pub fn apply(edit plan: Plan, move: Move) {
  claim if move is :departure(id, hour) {
    is_moved(plan, old plan, id, (old plan).season.nearest_hour(hour))
  }

  match move {
    :departure(id, hour) => {
      departure = plan.season.nearest_hour(hour)
      for edit trip in plan.trips {
        if trip.id == id { trip.departure = departure }
      }
    }
    :stay(id, moved, hours) => for edit trip in plan.trips {
      for edit stop in trip.stops {
        if trip.id == id and stop.id() == moved { stop.stay = hours.clamp(0, max_hours) }
      }
    }
  }
}

// Drags and keys pick among the hours that have some light in them.
fn first_light(season: Season) -> Int { season.dawn / 60 }

fn last_light(season: Season) -> Int { (season.dusk - 1) / 60 }

pub fn daylight_hour_near(season: Season, minute: Int) -> Int {
  day = (minute / 1440).clamp(season.first_day, season.last_day)
  day * 24 + ((minute + 30) / 60 - day * 24).clamp(first_light(season), last_light(season))
}

// Goes `step` hours from `hour`, and then on to the next one with light. It stays where it was if
// that's off the calendar.
pub fn daylight_hour_after(season: Season, hour: Hour, step: Int) -> Int {
  var next = hour + step
  while not (first_light(season) <= next.floor_mod(24) <= last_light(season)) {
    next += if step < 0 { -1 } else { 1 }
  }

  if season.nearest_hour(next) == next { next } else { hour }
}
