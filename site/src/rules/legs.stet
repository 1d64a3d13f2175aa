// One leg, from a landing to the next: how long it takes, and when a boat may start it.
import ./river { Place, Reach, Speed }
import ./season { Centimeters, Minute, Season, day_of, minutes_a_day }
import ./shallows { Name }
import ./stop { Stop, end_time, free_at, polls_close_at }

// `speed` is in still water, and `draft` is how deep the boat sits when it's loaded.
pub data Boat { key id: Int, name: Name, speed: Speed, draft: Centimeters }

// `stops` are those that the trip makes at `to`, in order, and there are none if it only passes by.
// With `delivers`, the village's equipment is handed over as the ordinary one begins.
pub data Leg {
  from: Place,
  to: Place,
  reach: Reach,
  stops: List<Stop> = [],
  delivers: Bool = false,
}

pub fn Leg.ends_in_stop(self) -> Bool { not @stops.is_empty() }

pub fn Leg.has_ordinary_stop(self) -> Bool { @stops.any(stop => not stop.collects) }

pub fn Leg.collects(self) -> Bool { @stops.any(stop => stop.collects) }

// Equipment is handed over once the boat is there, and any stay before its stop is over.
pub spec fn handover_at(leg: Leg, season: Season, arrives: Int) -> Int {
  index = leg.stops.find_where(stop => not stop.collects) else leg.stops.size
  free_at(leg.stops[..index], season, arrives)
}

// Votes are picked up once the boat is there, the previous stay is over, and polls have closed.
pub spec fn pickup_at(leg: Leg, season: Season, arrives: Int) -> Int {
  index = leg.stops.find_where(stop => stop.collects) else leg.stops.size
  max(free_at(leg.stops[..index], season, arrives), polls_close_at(season))
}

// A stop as it's made. The boat is there and free from `ready`, and its stay runs from `begins`.
pub data Visit { stop: Stop, ready: Minute, begins: Minute }

pub fn Visit.ends(self) -> Minute { @begins + @stop.stay * 60 }

fn Leg.visit(self, index: Size, season: Season, arrives: Minute) -> Visit {
  ready = end_time(@stops[..index], season, arrives)
  Visit { stop: @stops[index], ready, begins: @stops[index].start_time(season, ready) }
}

pub fn Leg.visits(self, season: Season, arrives: Minute) -> List<Visit> {
  List.filled_by(@stops.size, index => @visit(index, season, arrives))
}

pub fn Leg.handover_time(self, season: Season, arrives: Minute) -> Minute {
  claim result == handover_at(self, season, arrives)

  index = @stops.find_where(stop => not stop.collects) else panic("the leg has no ordinary stop")
  @visit(index, season, arrives).begins
}

pub fn Leg.pickup_time(self, season: Season, arrives: Minute) -> Minute {
  claim result == pickup_at(self, season, arrives)

  index = @stops.find_where(stop => stop.collects) else panic("the leg has no collecting stop")
  @visit(index, season, arrives).begins
}

// When the last stay at `to` is over.
pub fn Leg.ready_time(self, season: Season, arrives: Minute) -> Minute {
  claim result == free_at(@stops, season, arrives)

  // The boat doesn't leave before its equipment is handed over and its votes are picked up.
  claim handover_at(self, season, arrives) <= result
  claim if @collects() { pickup_at(self, season, arrives) <= result }

  end_time(@stops, season, arrives)
}

pub fn Leg.is_outward(self) -> Bool { @from == @reach.from }

pub fn Leg.is_upstream(self) -> Bool { @is_outward() == (@reach.lies == :upstream) }

// This is in tenths of a km/h. It's 0 or less if the boat can't beat the current.
pub fn Leg.speed_over_ground(self, boat: Boat) -> Int {
  // The current slows a boat that's heading upstream, and helps one that's heading down.
  spec heads_up = if @reach.lies == :upstream { @from == @reach.from } else { @from != @reach.from }
  claim result - boat.speed.units
    == if heads_up { -@reach.current.units } else { @reach.current.units }

  current = @reach.current.units
  boat.speed.units + (if @is_upstream() { -current } else { current })
}

// How long the leg takes, or none if the boat makes no headway.
pub fn Leg.minutes(self, boat: Boat) -> Int? {
  spec speed = @speed_over_ground(boat)
  claim (result is none) == (speed <= 0)

  // It's the first whole minute by which the boat has covered the distance.
  claim if result is some(taken) {
    taken > 0 and (taken - 1) * speed < @reach.distance * 600 <= taken * speed
  }

  over_ground = @speed_over_ground(boat)
  if over_ground <= 0 { return none }
  (@reach.distance * 600).ceil_div(over_ground)
}

pub fn Boat.depth_needed(self, season: Season) -> Int { @draft + season.margin }

pub fn Leg.has_water(self, boat: Boat, season: Season, day: Int) -> Bool {
  claim result == is_deep_enough(self, boat, season, day)

  shallows = @reach.shallows else return true
  shallows.depth_on(day) >= boat.depth_needed(season)
}

// The water is too low on this day, and on every later day of the calendar.
pub spec fn is_closed_from(leg: Leg, boat: Boat, season: Season, day: Int) -> Bool {
  season.first_day <= day <= season.last_day
    and every later in day..=season.last_day { not is_deep_enough(leg, boat, season, later) }
}

// The day that the leg closes to a boat for the rest of the calendar, if it does.
pub fn Leg.closing_day(self, boat: Boat, season: Season) -> Int? {
  claim if result is some(day) { is_closed_from(self, boat, season, day) }
  claim every day: Int {
    if is_closed_from(self, boat, season, day) { result is some(first) and first <= day }
  }

  var day = season.last_day + 1
  while day > season.first_day and not @has_water(boat, season, day - 1) { day -= 1 }

  if day > season.last_day { none } else { day }
}

pub spec fn is_deep_enough(leg: Leg, boat: Boat, season: Season, day: Int) -> Bool {
  shallows = leg.reach.shallows else return true
  shallows.depth_on(day) - boat.draft >= season.margin
}

// It's daylight on a day of the calendar, and the boat would land before that day's dusk.
pub spec fn has_light(leg: Leg, boat: Boat, season: Season, leaves: Int) -> Bool {
  taken = leg.minutes(boat) else return false
  (day, time) = (leaves / minutes_a_day, leaves % minutes_a_day)
  season.first_day <= day <= season.last_day and season.dawn <= time and time + taken < season.dusk
}

// The rule of the river. A boat may start a leg if it has the light, and any shallows are deep
// enough on that day.
pub spec fn may_start(leg: Leg, boat: Boat, season: Season, leaves: Int) -> Bool {
  has_light(leg, boat, season, leaves) and is_deep_enough(leg, boat, season, leaves / minutes_a_day)
}

// Why a boat can never start a leg.
pub type Obstacle = strong_current | too_far_for_a_day | low_water | end_of_calendar

// There's no minute left at which the boat may start, and this is the reason. Only one can be true.
pub spec fn is_stopped_by(
  obstacle: Obstacle,
  leg: Leg,
  boat: Boat,
  season: Season,
  ready: Int,
) -> Bool {
  has_light_left = any later: Minute { later >= ready and has_light(leg, boat, season, later) }
  is_the_reason = match obstacle {
    :strong_current => leg.speed_over_ground(boat) <= 0
    :too_far_for_a_day => leg.minutes(boat) is some(taken) and taken >= season.dusk - season.dawn
    :low_water => has_light_left
    :end_of_calendar =>
      leg.minutes(boat) is some(taken) and taken < season.dusk - season.dawn and not has_light_left
  }

  is_the_reason and every later: Minute { later < ready or not may_start(leg, boat, season, later) }
}

pub type Start = at(leaves: Minute, arrives: Minute) | stopped_by(Obstacle)

// The boat goes as soon as it may. Until then it waits at its landing, for dawn or for water.
pub fn Leg.first_start(self, boat: Boat, season: Season, ready: Minute) -> Start {
  claim match result {
    :at(leaves, arrives) => {
      leaves >= ready
        and may_start(self, boat, season, leaves)
        and @minutes(boat) == arrives - leaves
        and every earlier in ready..leaves { not may_start(self, boat, season, earlier) }
    }
    :stopped_by(obstacle) => is_stopped_by(obstacle, self, boat, season, ready)
  }

  taken = @minutes(boat) else return :stopped_by(:strong_current)
  if season.dawn + taken >= season.dusk { return :stopped_by(:too_far_for_a_day) }

  var obstacle = Obstacle.end_of_calendar
  for day in max(day_of(ready), season.first_day)..=season.last_day {
    leaves = max(ready, season.dawn_on(day))
    if leaves + taken >= season.dusk_on(day) { continue }

    // This is the minute that shows that it's water the boat lacks, and not light.
    prove has_light(self, boat, season, leaves)
    if @has_water(boat, season, day) { return :at(leaves, leaves + taken) }
    obstacle = :low_water
  }

  :stopped_by(obstacle)
}

// The first minute at which the boat could go if there were no shallows.
pub fn Leg.first_light(self, boat: Boat, season: Season, ready: Minute) -> Minute? {
  claim if result is some(first) { first >= ready and has_light(self, boat, season, first) }
  claim every minute: Minute {
    if minute >= ready and has_light(self, boat, season, minute) {
      result is some(first) and first <= minute
    }
  }

  in_deep_water = Leg { ..self, reach: Reach { ..@reach, shallows: none } }
  :at(leaves, _) = in_deep_water.first_start(boat, season, ready) else return none
  leaves
}
