fn depths(readings: [(Day, Centimeters)], days: [Int]) -> List<Int> {
  shallows = Shallows {
    name: "Bar",
    readings: readings.map(((day, depth)) => Reading { day, depth }),
  }

  days.map(day => shallows.depth_on(day))
}

test "the depth changes evenly between readings, and is rounded down" {
  expect depths([(10, 100), (13, 90), (15, 95)], [10, 11, 12, 13, 14, 15])
    == [100, 96, 93, 90, 92, 95]
}

test "the first reading holds for the days before it" {
  expect depths([(10, 100), (12, 80)], [0, 9]) == [100, 100]
}

test "falling water goes on falling, until the bed is dry" {
  expect depths([(10, 100), (12, 80)], [13, 19, 20, 5000]) == [70, 10, 0, 0]
}

test "rising water stays at its last reading" {
  expect depths([(10, 80), (12, 100)], [13, 50]) == [100, 100]
}

test "a single reading holds for every day" {
  expect depths([(10, 80)], [0, 10, 50]) == [80, 80, 80]
}

test "a forecast needs readings, in order and on different days" {
  (early, late) = (Reading { day: 1, depth: 5 }, Reading { day: 2, depth: 5 })
  expect is_forecast([early, late])
  expect not is_forecast([]) and not is_forecast([late, early]) and not is_forecast([late, late])
}
