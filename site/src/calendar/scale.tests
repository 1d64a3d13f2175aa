import ../rules/fixtures { at, week }

test "a day's light takes the middle of its column" {
  times = [at(0, 0), at(0, 6), at(0, 12), at(0, 18), at(4, 0), at(8, 0), at(99, 0)]
  expect times.map(time => x_of(week, time).to_fixed(2))
    == ["0.00", "1.50", "6.25", "11.00", "50.00", "100.00", "100.00"]
}

test "a place on the calendar reads back as the time that's drawn there" (minute: u16) {
  season = Season { ..week, dawn: each(0, 345), dusk: each(400, 1439) }
  time = Int(minute) % season.end()
  expect minute_at(season, x_of(season, time)) == time
}
