// Where a time falls across the calendar, as a percentage of its width. Each day has an equal
// column, most of which goes to its daylight, since that's when anything moves.
import ../rules/season { Minute, Season, midnight, minutes_a_day }

// The share of a column before dawn, and again after dusk. lane.css shades the same share.
const night = 0.12

pub fn x_of(season: Season, minute: Int) -> F64 {
  since_start = minute.clamp(season.start(), season.end()) - season.start()
  (day, time) = (since_start / minutes_a_day, since_start % minutes_a_day)
  within = if time < season.dawn {
    night * F64(time) / F64(season.dawn)
  } else if time < season.dusk {
    night + (1.0 - 2.0 * night) * F64(time - season.dawn) / F64(season.dusk - season.dawn)
  } else {
    1.0 - night * F64(minutes_a_day - time) / F64(minutes_a_day - season.dusk)
  }

  (F64(day) + (if time == 0 { 0.0 } else { within })) * day_width(season)
}

pub fn minute_at(season: Season, x: F64) -> Minute {
  days = x.clamp(0.0, 100.0) / day_width(season)
  within = days - days.floor()
  (dawn, dusk, length) = (F64(season.dawn), F64(season.dusk), F64(minutes_a_day))
  time = if within < night {
    dawn * within / night
  } else if within < 1.0 - night {
    dawn + (dusk - dawn) * (within - night) / (1.0 - 2.0 * night)
  } else {
    length - (length - dusk) * (1.0 - within) / night
  }

  season.start()
    + (days.floor() * length + time).round().to_int_clamped(0, season.end() - season.start())
}

pub fn day_width(season: Season) -> F64 { 100.0 / F64(season.day_count()) }

pub fn x_of_day(season: Season, day: Int) -> F64 { x_of(season, midnight(day)) }
