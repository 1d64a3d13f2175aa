// How the page writes days, times and counts.
import time
import ./rules/season { Day, day_of, minutes_a_day }

const weekdays: List<Text> = ["Mon", "Tue", "Wed", "Thu", "Fri", "Sat", "Sun"]

const months: List<Text> = [
  "Jan", "Feb", "Mar", "Apr", "May", "Jun", "Jul", "Aug", "Sep", "Oct", "Nov", "Dec",
]

pub fn date_of(day: Int) -> time.Date { time.Date.from_day_number(day) }

// Returns none for a date before 1970, or centuries from now.
pub fn day_from(date: time.Date) -> Day? { Day.of(date.day_number()) }

pub fn weekday(day: Int) -> Text { weekdays[date_of(day).weekday() - 1] }

pub fn day_and_month(day: Int) -> Text {
  date = date_of(day)
  "{date.day} {months[date.month - 1]}"
}

pub fn day_name(day: Int) -> Text { "{weekday(day)} {day_and_month(day)}" }

pub fn clock(minute: Int) -> Text {
  "{(minute % minutes_a_day / 60).zero_pad(2)}:{(minute % 60).zero_pad(2)}"
}

pub fn moment(minute: Int) -> Text { "{day_name(day_of(minute))}, {clock(minute)}" }

// From a day up, this leaves out the minutes.
pub fn span(minutes: Int) -> Text {
  (days, hours, rest) = (minutes / minutes_a_day, minutes % minutes_a_day / 60, minutes % 60)
  if days > 0 {
    return days.with_noun("day", "days") + (if hours > 0 { " {hours} h" } else { "" })
  }

  if rest == 0 { return "{hours} h" }
  if hours == 0 { "{rest} min" } else { "{hours} h {rest} min" }
}

pub fn voters(count: Int) -> Text {
  "{count.with_commas()} {if count == 1 { "voter" } else { "voters" }}"
}

expect moment(0) == "Thu 1 Jan, 00:00"
expect moment(21458 * minutes_a_day + 1025) == "Sun 1 Oct, 17:05"

expect [0, 45, 120, 135, 1440, 3000].map(span)
  == ["0 h", "45 min", "2 h", "2 h 15 min", "1 day", "2 days 2 h"]
