// Changes to the river. Landings are known by their numbers, so when one comes or goes, the stops
// and the equipment have to follow the rest to their new ones.
import text_search
import ./plan { Plan, Trip }
import ./river { Landing, Place, Reach, River, base }
import ./shallows { Name }
import ./stop { Stop }
import ./trip_edits

// Replaces the landing at `place`, or adds one if that's none.
pub fn put_landing(edit plan: Plan, place: Place?, landing: Landing) {
  var landings = copy plan.river.landings
  match place {
    some(at) => landings[at - 1] = landing
    none => landings.push(landing)
  }

  // Equipment and collecting stops are only for villages, so they have to go before the voters do.
  if place is some(at) and landing.voters is none { trip_edits.give_votes_to(edit plan, at, none) }
  plan.carriers.retain((village, _) => village != place or landing.voters is not none)
  plan.river = River { ..plan.river, landings }
}

// The landings that can only be reached by way of this one.
pub fn cut_off_by(river: River, place: Place) -> List<Place> {
  river.places().filter(other => other != place and river.way(base, other).has(place))
}

// Whatever lies beyond it goes too.
pub fn remove_landing(edit plan: Plan, place: Place) {
  gone = cut_off_by(plan.river, place) + [place]
  kept = [base] + plan.river.places().filter(other => not gone.has(other))
  numbers =
    List.filled_by(plan.river.landings.size + 1, old_place => Place.of(try kept.find(old_place)))
  landings = kept[1..].map(other => renumbered(plan.river.landing(other), numbers))
  replace_landings(edit plan, landings, numbers)
}

// Puts a new landing halfway along the reach to `place`, and gives it that number. Any shallows
// stay in the farther half.
pub fn split_reach(edit plan: Plan, place: Place) {
  reach = plan.river.landing(place).reach
  if reach.distance < 2 { return }

  numbers: List<Place?> = List.filled_by(
    plan.river.landings.size + 1,
    old_place => some(if old_place < place { old_place } else { old_place + 1 }),
  )
  near = Reach { ..reach, distance: reach.distance / 2, shallows: none }
  far = Reach { ..reach, from: place, distance: reach.distance - near.distance }
  var landings = plan.river.landings.map(landing => renumbered(landing, numbers))
  landings[place - 1].reach = far
  landings.insert(place - 1, Landing {
    name: unused_name(plan.river, "Halfway to {plan.river.name(place)}"),
    reach: near,
  })

  replace_landings(edit plan, landings, numbers)
}

// Whether a place may be given this name, where `place` is none for a new one. Names have to differ
// by more than case and accents. A place may always keep its own, since a saved plan may have two
// alike.
pub fn is_name_free(river: River, name: Str, place: Place?) -> Bool {
  wanted = text_search.fold(name.trim())
  holders = ([base] + river.places()).filter(other => text_search.fold(river.name(other)) == wanted)
  holders.is_empty() or holders.any(holder => holder == place)
}

// It does nothing if another place has the name.
pub fn rename_base(edit plan: Plan, name: Name) {
  if is_name_free(plan.river, name, base) { plan.river.base_name = name.trim() }
}

fn unused_name(river: River, wanted: Str) -> Text {
  var name = Text(wanted), count = 1
  while not is_name_free(river, name, none) {
    count += 1
    name = "{wanted} {count}"
  }

  name
}

// `numbers` has each old place's new number, or none if it has gone.
fn renumbered(landing: Landing, numbers: [Place?]) -> Landing {
  from = numbers[landing.reach.from] else panic("a landing was cut off from the base")
  Landing { ..landing, reach: Reach { ..landing.reach, from } }
}

fn replace_landings(edit plan: Plan, landings: [Landing], numbers: [Place?]) {
  trips = plan.trips.map(trip => {
    Trip {
      ..trip,
      stops: trip.stops.filter_map(stop => Stop { ..stop, place: try numbers[stop.place] }),
    }
  })

  var carriers = Map<Place, Int>()
  for village, trip in plan.carriers {
    if numbers.get(village) is some(some(place)) { carriers[place] = trip }
  }

  // The river and the stops change together, since neither fits the other's old numbers.
  plan = Plan { ..plan, river: River { ..plan.river, landings }, trips, carriers }
}
