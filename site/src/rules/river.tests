import json
import ./fixtures { forked_river }

test "the way between two branches goes back to their fork, and no further" {
  river = forked_river()
  expect river.way(4, 3) == [4, 2, 1, 3]
  expect river.way(3, 4) == [3, 1, 2, 4]
  expect river.way(base, 4) == [0, 1, 2, 4]
  expect river.way(2, 2) == [2]
}

test "no way touches a place twice" {
  way = forked_river().way(each(0..5), each(0..5))
  expect Set.of(way).size == way.size
}

test "distances add up along the way from the base" {
  river = forked_river()
  expect river.places().map(place => river.distance_from_base(place)) == [40, 88, 120, 112]
  expect river.distance(4, 3) == 152
  expect river.beyond(1) == [2, 3]
}

test "a saved river that runs in a circle isn't read" {
  saved = json.encode(forked_river())
  expect json.try_decode<River>(saved) == forked_river()
  expect json.try_decode<River>(saved.replace(`"from":0`, `"from":2`)) is none
}
