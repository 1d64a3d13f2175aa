import json
import ./deliveries { account_for_equipment }
import ./fixtures { at, plan_of, trip, week }
import ./outings { sail_all }
import ./random_plans { random_plan, random_plan_with_votes }
import ./season { Season }
import ./setup_edits
import ./stop { StopId }
import ./trip_edits

fn stop_names(plan: Plan) -> List<Text> {
  plan.trips.flat_map(it => it.stops.map(stop => plan.river.name(stop.place)))
}

test "a removed landing takes those beyond it, and the other stops stay where they were" {
  var plan = plan_of([trip(1, 0, [2, 4]), trip(2, 0, [3])])
  remove_landing(edit plan, 2)
  expect plan.river.landings.map(landing => Text(landing.name)) == ["Fork", "Right"]
  expect stop_names(plan) == ["Right"]
  expect plan.carries(2, 2) and plan.carriers.size == 1
}

test "a split keeps the distances, the shallows, the stops and the equipment" {
  var plan = plan_of([trip(1, 0, [2, 4]), trip(2, 0, [3])])
  plan.river.landings[1].reach.distance = 49
  split_reach(edit plan, 2)
  expect plan.river.places().map(place => plan.river.distance_from_base(place))
    == [40, 64, 89, 120, 113]
  expect plan.river.landings.find_where(landing => landing.reach.shallows is not none) == 2
  expect stop_names(plan) == ["Left", "Far", "Right"]
  expect plan.carries(1, 3) and plan.carries(1, 5) and plan.carries(2, 4)
}

test "a reach that's split twice gives two different names" {
  var plan = plan_of([])
  split_reach(edit plan, 1)
  split_reach(edit plan, 2)
  expect [1, 2, 3].map(place => plan.river.name(place))
    == ["Halfway to Fork", "Halfway to Fork 2", "Fork"]
}

type Few = Int where 0 <= it <= 5

type Edit =
  | add_village(from: Few)
  | make_bare(Few)
  | remove(Few)
  | split(Few)
  | add_trip
  | remove_trip(Few)
  | remove_boat(Few)
  | add_ordinary_stop(trip: Few, place: Few)
  | remove_stop(trip: Few, place: Few, collects: Bool)
  | give_equipment(place: Few, trip: Few?)
  | give_votes(place: Few, trip: Few?)
  | collect(trip: Few)
  | bring_votes_home(Bool)

fn make(edit plan: Plan, step: Edit) {
  count = plan.river.landings.size
  if count == 0 { return }
  match step {
    :add_village(from) => {
      reach = Reach { from: from % (count + 1), distance: 9, current: 1.0 }
      put_landing(edit plan, none, Landing { name: "New", voters: 5, reach })
    }
    :make_bare(n) => put_landing(edit plan, n % count + 1, Landing {
      ..plan.river.landings[n % count],
      voters: none,
    })
    :remove(n) => remove_landing(edit plan, n % count + 1)
    :split(n) => split_reach(edit plan, n % count + 1)
    :add_trip => trip_edits.add_trip(edit plan)
    :remove_trip(id) => trip_edits.remove_trip(edit plan, id)
    :remove_boat(id) => setup_edits.remove_boat(edit plan, id)
    :add_ordinary_stop(id, n) => trip_edits.add_ordinary_stop(edit plan, id, n % count + 1)
    :remove_stop(id, n, collects) =>
      trip_edits.remove_stop(edit plan, id, StopId { place: n % count + 1, collects })
    :give_equipment(n, id) =>
      trip_edits.give_equipment_to(edit plan, n % count + 1, id.map(it => Int(it)))
    :give_votes(n, id) => trip_edits.give_votes_to(edit plan, n % count + 1, id.map(it => Int(it)))
    :collect(id) => trip_edits.collect_on_the_way_home(edit plan, id)
    :bring_votes_home(is_on) =>
      setup_edits.set_season(edit plan, if is_on { Season { ..week, due_day: 7 } } else { week })
  }
}

test "after any edits, equipment or votes that have a trip are on exactly one of its legs" (
  steps: List<Edit>,
) {
  var plan = plan_of([trip(1, at(0, 6), [2, 4]), trip(2, at(0, 6), [3, 2], boat: 2)])
  plan.season.due_day = 7
  trip_edits.collect_on_the_way_home(edit plan, 1)
  for step in steps { make(edit plan, step) }

  outings = sail_all(plan)
  expect outings.size == plan.trips.size
  for delivery in account_for_equipment(plan, outings) {
    carried_by = outings.flat_map(
      outing => outing.voyage.legs
        .filter(leg => leg.delivers and leg.to == delivery.place)
        .map(_ => outing.voyage.trip)
    )
    expect carried_by == if delivery.trip is some(id) { [id] } else { [] }

    collected_by = outings.flat_map(
      outing => outing.voyage.legs
        .filter(leg => leg.collects() and leg.to == delivery.place)
        .map(_ => outing.voyage.trip)
    )
    expect collected_by == if plan.collector(delivery.place) is some(id) { [id] } else { [] }
  }
}

// All that's known of a place by its name, and so whatever its number: how far it is from the base,
// its voters, its shallows, the trip that has its equipment, and each trip's stays there.
fn describe(plan: Plan, place: Place) -> Text {
  landing = plan.river.landing(place)
  stays = plan.trips.map(
    it => it.stops.filter(stop => stop.place == place).map(stop => (stop.stay, stop.collects))
  )
  json.encode(
    (
      landing.name,
      plan.river.distance_from_base(place),
      landing.voters,
      landing.reach.shallows,
      plan.carriers.get(place),
      stays,
    )
  )
}

fn describe_all(plan: Plan) -> List<Text> {
  plan.river.places().map(place => describe(plan, place))
}

test "when a landing comes or goes, the others keep their stops and their equipment" (seed: u64) {
  var plan = each(random_plan(seed), random_plan_with_votes(seed))
  for index, edit landing in plan.river.landings { landing.name = "Landing {index + 1}" }

  for place in plan.river.places() {
    var split = copy plan
    split_reach(edit split, place)
    var after_split = describe_all(split)
    after_split.remove(place - 1)
    expect after_split == describe_all(plan)

    var removed = copy plan
    remove_landing(edit removed, place)
    kept = plan.river.places().filter(other => not plan.river.way(other, base).has(place))
    expect describe_all(removed) == kept.map(other => describe(plan, other))
  }
}

test "a landing loses its collecting stop, and no other, just if it stops being a village" (
  seed: u64,
) {
  plan = random_plan_with_votes(seed)
  for place in plan.river.places() {
    var changed = copy plan, expected = copy plan.trips
    put_landing(edit changed, place, Landing { ..plan.river.landing(place), voters: 7 })
    expect changed.trips == expected

    put_landing(edit changed, place, Landing { ..plan.river.landing(place), voters: none })
    for edit it in expected {
      it.stops.retain(stop => stop.place != place or not stop.collects)
    }

    expect changed.trips == expected
  }
}
