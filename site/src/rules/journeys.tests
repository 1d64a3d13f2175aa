import ./fixtures { at, forecast, launch, week }
import ./river { Reach }
import ./stop { Hours, Stop }

// It takes 6 hours up, and 4 back. The bar can be crossed until day 3.
fn round_trip(departure: Minute, stay: Hours) -> Voyage {
  reach = Reach { from: 0, distance: 48, current: 2.0, shallows: forecast([(0, 100), (5, 50)]) }
  stop = Stop { place: 1, stay }
  legs: List<Leg> = [Leg { from: 0, to: 1, reach, stops: [stop] }, Leg { from: 1, to: 0, reach }]
  Voyage { trip: 1, boat: launch, departure: departure / 60, legs: Frozen.of(legs) }
}

fn passage_times(journey: Journey) -> List<(Minute, Minute)> {
  journey.passages.map(passage => (passage.leaves, passage.arrives))
}

test "a short stopover gets the boat home the same day" {
  journey = round_trip(at(0, 6), 1).sail(week, 0)
  expect passage_times(journey) == [(at(0, 6), at(0, 12)), (at(0, 13), at(0, 17))]
  expect journey.ending == :home
}

test "an hour more breaks the journey for the night" {
  journey = round_trip(at(0, 6), 2).sail(week, 0)
  expect passage_times(journey) == [(at(0, 6), at(0, 12)), (at(1, 6), at(1, 10))]
}

test "a boat that crosses on the last day with water is trapped if it stays the night" {
  expect round_trip(at(3, 6), 1).sail(week, 0).ending == :home

  journey = round_trip(at(3, 6), 2).sail(week, 0)
  expect passage_times(journey) == [(at(3, 6), at(3, 12))]
  expect journey.ending == :stopped(:low_water)
}

test "a boat's second trip waits for it to come back" {
  journeys = sail_in_turn([round_trip(at(0, 6), 2), round_trip(at(0, 9), 0)], week)
  expect passage_times(journeys[1]) == [(at(1, 10), at(1, 16)), (at(2, 6), at(2, 10))]
}

test "a trapped boat makes no more trips" {
  journeys = sail_in_turn([round_trip(at(0, 6), 100), round_trip(at(1, 6), 0)], week)
  expect journeys.map(journey => journey.ending) == [:stopped(:low_water), :no_boat]
}

test "a trip that can't leave the base doesn't hold up the next" {
  var too_far = round_trip(at(0, 6), 0)
  too_far.legs.edit_value(legs => legs[0].reach.distance = 500)
  journeys = sail_in_turn([too_far, round_trip(at(1, 6), 0)], week)
  expect journeys.map(journey => journey.ending) == [:stopped(:too_far_for_a_day), :home]
}

test "a trip that waits at the base for water holds up the next" {
  var waiting = round_trip(at(0, 6), 0)
  waiting.legs.edit_value(legs => {
    for edit leg in legs { leg.reach.shallows = forecast([(1, 60), (2, 70)]) }
  })

  journeys = sail_in_turn([waiting, round_trip(at(0, 7), 0)], week)
  expect journeys.map(journey => journey.passages[0].leaves) == [at(2, 6), at(3, 6)]
}
