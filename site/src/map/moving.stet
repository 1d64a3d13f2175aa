// The parts of the map that change with the time: the boats, and the sand that the water uncovers.
import ../playback
import ../rules/legs { Boat }
import ../rules/river { Place }
import ../rules/season { day_of }
import ../state
import ../words
import ./layout { Layout, Point }
import ./whereabouts { Whereabouts }

pub view Sandbank(drawn: Layout, place: Place) {
  live today = day_of(playback.now)

  shallows = state.plan.river.landings.get(place - 1)?.reach.shallows else return
  depth = shallows.depth_on(@today)
  at = drawn.along(state.plan.river, place, 0.55)
  size = (1.7 - F64(depth) / 120.0).clamp(0.4, 1.6)

  <g
    class="sandbank"
    transform="translate({at.x} {at.y})"
    data-tip="{shallows.name} has {depth} cm on {words.day_name(@today)}"
  >
    <path d="M-15 1C-14 -6 -5 -8 2 -7S16 -5 15 1S5 8 -2 7S-16 7 -15 1Z" transform="scale({size})"/>
    <text y="24">"{depth} cm"</text>
  </g>
}

pub view Boats(drawn: Layout) {
  live found = state.plan.boats.map(boat => whereabouts.of(boat.id, state.outings, playback.now))

  for index, boat in state.plan.boats {
    here = @found[index]
    neighbors = @found[..index].count(
      other => here.landing() is not none and other.landing() == here.landing()
    )
    <BoatMark boat={boat} here={here} at={point_of(drawn, here)} neighbors={neighbors}/>
  }
}

fn point_of(drawn: Layout, here: Whereabouts) -> Point {
  match here {
    :moored(place) | :stuck(place) => drawn.points[place]
    :under_way(place, share) => drawn.along(state.plan.river, place, share)
  }
}

// Its name goes below those of the `neighbors` that share its landing.
view BoatMark(boat: Boat, here: Whereabouts, at: Point, neighbors: Int) {
  is_stuck = here is :stuck(_)
  label = words.shortened(boat.name) + (if is_stuck { " · stuck" } else { "" })
  width = label.char_count() * 7 + 14

  <g
    class="boat"
    class.stuck={is_stuck}
    data-boat={boat.id % 6}
    transform="translate({at.x} {at.y})"
  >
    if here.landing() is none { <path d="M-12 -1H12L8 6H-8ZM-6 -1V-8H4V-1Z"/> }
    <g transform="translate(0 {22 + 20 * neighbors})">
      <rect x={-width / 2} y="-9" width={width} height="18" rx="9"/>
      <text y="4">{label}</text>
    </g>
  </g>
}
