// A slow model of a whole plan, written from the README's rules. It reads the plan's fields, and
// calls none of the rules' functions, so that no slip can be in both.
import ./choices { Choice, Snag }
import ./journeys { Ending, Passage }
import ./legs { Boat, Obstacle, Start }
import ./plan { Plan, Trip }
import ./river { Place, Reach, River }
import ./season { Minute, Season }
import ./shallows { Shallows }
import ./stop { Stop }

// `places` has where each passage lands.
pub data Log {
  trip: Int,
  passages: List<Passage> = [],
  places: List<Place> = [],
  handovers: List<(Place, Minute)> = [],
  pickups: List<(Place, Minute)> = [],
  hand_ins: List<(Place, Minute)> = [],
  ending: Ending = :home,
  is_trapped: Bool = false,
}

// There's a log for each trip, in the order of their ids.
pub fn sail(plan: Plan) -> List<Log> {
  var logs = List<Log>()
  for boat in plan.boats {
    var waiting = plan.trips.filter(trip => trip.boat == boat.id).sorted_by(trip => trip.id)
    var now = 0, is_at_base = true
    while waiting.map(trip => trip.departure).min() is some(hour) {
      trip = waiting.remove(waiting.find_where(it => it.departure == hour) else panic("it's there"))
      if not is_at_base {
        logs.push(Log { trip: trip.id, ending: :no_boat })
        continue
      }

      log = sail_trip(plan, boat, trip, max(now, hour * 60))
      if log.passages.last() is some(last) {
        (now, is_at_base) = (last.arrives, log.ending == :home)
      }

      logs.push(log)
    }
  }

  logs.sorted_by(log => log.trip)
}

fn sail_trip(plan: Plan, boat: Boat, trip: Trip, ready: Int) -> Log {
  var log = Log { trip: trip.id }, now = ready
  var here: Place = 0
  for stop in trip.stops + [Stop { place: 0, stay: 0 }] {
    while here != stop.place {
      next = next_place(plan.river, here, stop.place)
      reach = plan.river.landings[max(here, next) - 1].reach
      is_against = if reach.lies == :upstream { next > here } else { next < here }
      match cross(plan.season, boat, reach, is_against, now) {
        :at(leaves, arrives) => {
          log.passages.push(Passage { leaves, arrives })
          log.places.push(next)
          (now, here) = (arrives, next)
          while here == 0 and log.hand_ins.size < log.pickups.size {
            log.hand_ins.push((log.pickups[log.hand_ins.size].0, now))
          }
        }
        :stopped_by(obstacle) => {
          is_trapped = obstacle == :low_water and next < here
          return Log { ..log, ending: :stopped(obstacle), is_trapped }
        }
      }
    }

    if stop.collects {
      while now < plan.season.voting_day * 1440 + plan.season.closing_time { now += 1 }
      log.pickups.push((here, now))
    } else if plan.carriers.get(here) == trip.id
        and plan.river.landings[here - 1].voters is not none {
      log.handovers.push((here, now))
    }

    now += stop.stay * 60
  }

  log
}

// The boat heads for the base, unless the way from its goal to the base passes where it is.
fn next_place(river: River, here: Place, goal: Place) -> Place {
  var place = goal
  while place != 0 {
    nearer = river.landings[place - 1].reach.from
    if nearer == here { return place }
    place = nearer
  }

  river.landings[here - 1].reach.from
}

// It times a leg by moving the boat along it, and waits a minute at a time.
fn cross(season: Season, boat: Boat, reach: Reach, is_against: Bool, ready: Int) -> Start {
  speed = boat.speed.units + (if is_against { -1 } else { 1 }) * reach.current.units
  if speed <= 0 { return :stopped_by(:strong_current) }

  var taken = 0
  while taken * speed < reach.distance * 600 { taken += 1 }

  if taken >= season.dusk - season.dawn { return :stopped_by(:too_far_for_a_day) }

  var obstacle = Obstacle.end_of_calendar, dry_day = -1
  for now in max(ready, season.first_day * 1440)..(season.last_day + 1) * 1440 {
    (day, time) = (now / 1440, now % 1440)
    if day == dry_day or time < season.dawn or time + taken >= season.dusk { continue }
    shallows = reach.shallows else return :at(now, now + taken)
    if depth(shallows, day) >= boat.draft + season.margin { return :at(now, now + taken) }
    (obstacle, dry_day) = (:low_water, day)
  }

  :stopped_by(obstacle)
}

fn depth(shallows: Shallows, day: Int) -> Int {
  past = shallows.readings.filter(reading => reading.day <= day)
  latest = past.last() else return shallows.readings[0].depth
  other = shallows.readings.get(past.size) else past[max(0, past.size - 2)]
  if other.day <= latest.day and other.depth <= latest.depth { return latest.depth }

  change = F64((other.depth - latest.depth) * (day - latest.day)) / F64(other.day - latest.day)
  (F64(latest.depth) + change).floor().to_int_clamped(0, 5000)
}

// Every hour to which a trip could be moved so that it delivers and collects in time and gets home,
// and the other trips lose nothing. It sails the whole plan, with all of its boats, for each one.
pub fn working_hours(plan: Plan, id: Int) -> List<Int> {
  without_it = sail_without(plan, id)
  vote = plan.season.voting_day * 1440
  deadline = ((plan.season.due_day else 0) + 1) * 1440

  var hours = List<Int>()
  for hour in plan.season.first_day * 24..=plan.season.last_day * 24 + 23 {
    works = sail_moved(plan, id, hour).all(log => {
      match without_it.first_where(it => it.trip == log.trip) {
        some(before) => loses_nothing(before, log, vote, deadline)
        none => log.ending == :home
          and log.handovers.all(((_, time)) => time < vote)
          and log.hand_ins.count(((_, time)) => time < deadline) == log.pickups.size
      }
    })

    if works { hours.push(hour) }
  }

  hours
}

// The latest, and each choice of days in hand that's on the calendar. It only asks whether other
// trips lose, and not how the trip itself fares.
pub fn choices(plan: Plan, id: Int) -> List<Choice> {
  latest = working_hours(plan, id).max() else return []

  var found = List<Choice>()
  for days in [0, 1, 2, 3] {
    day = latest / 24 - days
    if day < plan.season.first_day { continue }
    hour = day * 24 + latest % 24
    var snag: Snag? = none
    if leaves(plan, id, hour) is some(sooner)
        and leaves(plan, id, latest) is some(last)
        and (last - sooner) / 1440 < days {
      snag = :waits(sooner)
    }

    if losers(plan, id, hour).min() is some(loser) { snag = :costs(loser) }
    found.push(Choice { days, hour, snag })
  }

  found
}

// When the boat really leaves the base on this trip, if it's moved to the hour.
pub fn leaves(plan: Plan, id: Int, hour: Int) -> Int? {
  log = try sail_moved(plan, id, hour).first_where(it => it.trip == id)
  Int((try log.passages.first()).leaves)
}

// The other trips that lose something if this one is moved to the hour, whether they have it now or
// would have it without this trip.
pub fn losers(plan: Plan, id: Int, hour: Int) -> List<Int> {
  (vote, deadline) = (plan.season.voting_day * 1440, ((plan.season.due_day else 0) + 1) * 1440)
  earlier = sail(plan) + sail_without(plan, id)
  sail_moved(plan, id, hour)
    .filter(log => log.trip != id)
    .filter(
      log => earlier.any(it => it.trip == log.trip and not loses_nothing(it, log, vote, deadline))
    )
    .map(log => log.trip)
}

fn sail_without(plan: Plan, id: Int) -> List<Log> {
  var carriers = copy plan.carriers
  carriers.retain((_, trip) => trip != id)
  sail(Plan { ..plan, trips: plan.trips.filter(trip => trip.id != id), carriers })
}

fn sail_moved(plan: Plan, id: Int, hour: Int) -> List<Log> {
  trips =
    plan.trips.map(it => Trip { ..it, departure: if it.id == id { hour } else { it.departure } })
  sail(Plan { ..plan, trips })
}

fn loses_nothing(before: Log, after: Log, vote: Int, deadline: Int) -> Bool {
  (before.ending != :home or after.ending == :home)
    and stay_in_time(before.handovers, after.handovers, vote)
    and stay_in_time(before.hand_ins, after.hand_ins, deadline)
}

fn stay_in_time(before: [(Place, Minute)], after: [(Place, Minute)], limit: Int) -> Bool {
  before.all(((village, was)) => {
    was >= limit or after.any(((place, time)) => place == village and time < limit)
  })
}
