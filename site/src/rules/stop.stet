// A trip's stops, and when each is made. Stops are made in order, and a collecting stop waits for
// the polls to close.
import ./river { Place }
import ./season { Minute, Season, max_days, minutes_a_day }

pub const max_hours = max_days * 24

pub type Hours = Int where 0 <= it <= max_hours, "Enter whole hours, from 0 to 2160."

// A stop that `collects` is for the village's votes. Any other is an ordinary stop.
pub data Stop { place: Place, stay: Hours, collects: Bool = false }

// This tells a stop from the others of its trip.
pub data StopId { place: Place, collects: Bool }

pub fn ordinary(place: Place) -> StopId { StopId { place, collects: false } }

pub fn collecting(place: Place) -> StopId { StopId { place, collects: true } }

pub fn Stop.id(self) -> StopId { StopId { place: @place, collects: @collects } }

// When the stay begins, for a boat that's there and free from `ready`.
pub fn Stop.start_time(self, season: Season, ready: Minute) -> Minute {
  claim result == if @collects { max(ready, polls_close_at(season)) } else { ready }

  if @collects { max(ready, season.polls_close()) } else { ready }
}

pub spec fn polls_close_at(season: Season) -> Int {
  season.voting_day * minutes_a_day + season.closing_time
}

// A boat that lands at `arrives` makes these stops one after the other, and is then free.
pub spec fn free_at(stops: [Stop], season: Season, arrives: Int) -> Int {
  claim result >= arrives
  claim every i in 0..stops.size { free_at(stops[..i], season, arrives) <= result }
  claim if stops.any(stop => stop.collects) { polls_close_at(season) <= result }

  last = stops.last() else return arrives
  ready = free_at(stops[..stops.size - 1], season, arrives)
  (if last.collects { max(ready, polls_close_at(season)) } else { ready }) + last.stay * 60
}

spec fn stays_of(stops: [Stop]) -> Int { stops.sum(stop => stop.stay * 60) }

// When the last of these stops at one landing is over.
pub fn end_time(stops: [Stop], season: Season, arrives: Minute) -> Minute {
  claim result == free_at(stops, season, arrives)

  // Each stop has the whole of its stay, and the only wait is for the polls.
  claim result == match stops.find_where(stop => stop.collects) {
    none => arrives + stays_of(stops)
    some(first) => max(arrives + stays_of(stops), season.polls_close() + stays_of(stops[first..]))
  }

  var ready = arrives
  for done, stop in stops {
    // Both claims hold of the stops so far.
    invariant ready == free_at(stops[..done], season, arrives)
    invariant ready == match stops.find_where(it => it.collects) {
      some(first) if first < done =>
        max(arrives + stays_of(stops[..done]), season.polls_close() + stays_of(stops[first..done]))
      else => arrives + stays_of(stops[..done])
    }

    ready = stop.start_time(season, ready) + stop.stay * 60
  }

  ready
}
