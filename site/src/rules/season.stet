// The days that a plan covers, and the hours of light in each. All times are the river's own, so
// there are no time zones.
import json { Json }

pub const minutes_a_day = 24 * 60

// A calendar can be this many days long, which keeps it quick to draw and to search.
pub const max_days = 90

// Days, hours and minutes all count from the start of 1970.
pub type Day = Int where 0 <= it <= 100_000
pub type Hour = Int where 0 <= it <= 2_500_000
pub type Minute = Int where it >= 0

pub type MinuteOfDay = Int where 0 <= it < minutes_a_day
pub type Centimeters = Int where 0 <= it <= 5000, "Enter whole centimeters, from 0 to 5000."

// Equipment is ready on `first_day`, and boats have until the end of `last_day` to get home.
// `margin` is the water that every boat needs under its keel. Polls close at `closing_time`, and
// votes are due at the base by the end of `due_day`, which is none if they aren't brought home.
pub data Season {
  first_day: Day,
  voting_day: Day,
  last_day: Day,
  dawn: MinuteOfDay,
  dusk: MinuteOfDay,
  margin: Centimeters,
  closing_time: MinuteOfDay = 17 * 60,
  due_day: Day? = none,
}
  where first_day < voting_day <= last_day < first_day + max_days
    and dawn < dusk
    and voting_day <= (due_day else last_day) <= last_day

pub Season is Json

pub fn day_of(minute: Minute) -> Int { minute / minutes_a_day }

pub fn midnight(day: Int) -> Int { day * minutes_a_day }

pub fn Season.dawn_on(self, day: Int) -> Int { midnight(day) + @dawn }

pub fn Season.dusk_on(self, day: Int) -> Int { midnight(day) + @dusk }

pub fn Season.start(self) -> Minute { midnight(@first_day) }

pub fn Season.end(self) -> Minute { midnight(@last_day + 1) }

pub fn Season.brings_votes_home(self) -> Bool { @due_day is not none }

pub fn Season.polls_close(self) -> Minute {
  claim result / minutes_a_day == @voting_day and result % minutes_a_day == @closing_time

  midnight(@voting_day) + @closing_time
}

pub fn Season.day_count(self) -> Int { @last_day - @first_day + 1 }

pub fn Season.days(self) -> List<Int> { List.filled_by(@day_count(), index => @first_day + index) }

pub fn Season.nearest_hour(self, hour: Int) -> Hour {
  claim @first_day <= result / 24 <= @last_day
  claim if @first_day <= hour / 24 <= @last_day and hour >= 0 { result == hour }

  hour.clamp(@first_day * 24, @last_day * 24 + 23)
}

// Equipment has to arrive before voting day, so the morning of the vote is too late.
pub fn Season.is_in_time(self, arrival: Minute) -> Bool {
  claim result == (arrival / minutes_a_day < @voting_day)

  arrival < midnight(@voting_day)
}

pub fn Season.is_back_in_time(self, handed_in: Minute) -> Bool {
  claim result == (@due_day is some(due) and handed_in / minutes_a_day <= due)

  @due_day is some(due) and handed_in < midnight(due + 1)
}

test "the eve of the vote is in time, and its first minute isn't" {
  season = Season { first_day: 0, voting_day: 2, last_day: 3, dawn: 360, dusk: 1080, margin: 0 }
  expect season.is_in_time(2879)
  expect not season.is_in_time(2880)
  expect season.day_count() == 4
}
