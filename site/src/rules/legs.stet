// One leg, from a landing to the next: how long it takes, and when a boat may start it.
import ./river { Place, Reach, Speed }
import ./season { Centimeters, Minute, Season, day_of, max_days, minutes_a_day }
import ./shallows { Name }

// `speed` is in still water, and `draft` is how deep the boat sits when it's loaded.
pub data Boat { key id: Int, name: Name, speed: Speed, draft: Centimeters }

pub const max_hours = max_days * 24

pub type Hours = Int where 0 <= it <= max_hours, "Enter whole hours, from 0 to 2160."

// `stay` is how long the boat stops at `to`, or none if it only passes by. `delivers` says that it
// hands over that village's equipment as it lands.
pub data Leg { from: Place, to: Place, reach: Reach, stay: Hours? = none, delivers: Bool = false }

pub fn Leg.is_outward(self) -> Bool { @from == @reach.from }

pub fn Leg.is_upstream(self) -> Bool { @is_outward() == (@reach.lies == :upstream) }

// This is in tenths of a km/h. It's 0 or less if the boat can't beat the current.
pub fn Leg.speed_over_ground(self, boat: Boat) -> Int {
  // The current slows a boat that's heading upstream, and helps one that's heading down.
  spec heads_up = if @reach.lies == :upstream { @from == @reach.from } else { @from != @reach.from }
  claim result - boat.speed.units
    == if heads_up { -@reach.current.units } else { @reach.current.units }

  current = @reach.current.units
  boat.speed.units + (if @is_upstream() { -current } else { current })
}

// How long the leg takes, or none if the boat makes no headway.
pub fn Leg.minutes(self, boat: Boat) -> Int? {
  spec speed = @speed_over_ground(boat)
  claim (result is none) == (speed <= 0)

  // It's the first whole minute by which the boat has covered the distance.
  claim if result is some(taken) {
    taken > 0 and (taken - 1) * speed < @reach.distance * 600 <= taken * speed
  }

  over_ground = @speed_over_ground(boat)
  if over_ground <= 0 { return none }
  (@reach.distance * 600).ceil_div(over_ground)
}

pub fn Boat.depth_needed(self, season: Season) -> Int { @draft + season.margin }

pub fn Leg.has_water(self, boat: Boat, season: Season, day: Int) -> Bool {
  shallows = @reach.shallows else return true
  shallows.depth_on(day) >= boat.depth_needed(season)
}

// The rule of the river. A boat may start a leg in daylight on a day of the calendar, if it will
// land before that day's dusk, and any shallows are deep enough on that day.
pub spec fn may_start(leg: Leg, boat: Boat, season: Season, leaves: Int) -> Bool {
  taken = leg.minutes(boat) else return false
  (day, time) = (leaves / minutes_a_day, leaves % minutes_a_day)
  is_deep_enough = if leg.reach.shallows is some(shallows) {
    shallows.depth_on(day) - boat.draft >= season.margin
  } else {
    true
  }

  season.first_day <= day <= season.last_day
    and season.dawn <= time
    and time + taken < season.dusk
    and is_deep_enough
}

// Why a boat can never start a leg.
pub type Obstacle = strong_current | too_far_for_a_day | low_water | end_of_calendar

pub type Start = at(leaves: Minute, arrives: Minute) | stopped_by(Obstacle)

// The boat goes as soon as it may. Until then it waits at its landing, for dawn or for water.
pub fn Leg.first_start(self, boat: Boat, season: Season, ready: Minute) -> Start {
  claim match result {
    :at(leaves, arrives) => {
      leaves >= ready
        and may_start(self, boat, season, leaves)
        and @minutes(boat) == arrives - leaves
        and every earlier in ready..leaves { not may_start(self, boat, season, earlier) }
    }
    :stopped_by(_) => every later: Minute {
      later < ready or not may_start(self, boat, season, later)
    }
  }

  taken = @minutes(boat) else return :stopped_by(:strong_current)
  if season.dawn + taken >= season.dusk { return :stopped_by(:too_far_for_a_day) }

  var obstacle = Obstacle.end_of_calendar
  for day in max(day_of(ready), season.first_day)..=season.last_day {
    leaves = max(ready, season.dawn_on(day))
    if leaves + taken >= season.dusk_on(day) { continue }
    if @has_water(boat, season, day) { return :at(leaves, leaves + taken) }
    obstacle = :low_water
  }

  :stopped_by(obstacle)
}
