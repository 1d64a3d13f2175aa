// The parts of the map that change with the time: the boats, and the sand that the water uncovers.
import ../boat_colors { color_of }
import ../playback
import ../rules/river { Place }
import ../rules/season { day_of }
import ../state
import ../words
import ./caption { Caption, tab_stop }
import ./layout { Layout, Point }
import ./names { Name, Names }
import ./whereabouts { Whereabouts }

pub data Bank { key place: Place, shallows: Text, depth: Int, at: Point, label: Name? }

// `label` is none if the boat's name has no room.
pub data Vessel { key id: Int, name: Text, here: Whereabouts, at: Point, label: Name? }

pub data Scene { vessels: List<Vessel> = [], banks: List<Bank> = [] }

pub fn scene(drawn: Layout, take placed: Names) -> Scene {
  river = state.plan.river
  var found = Scene {}
  for boat in state.plan.boats {
    here = whereabouts.of(boat.id, state.outings, state.plan.season, playback.now)
    at = point_of(drawn, here)
    suffix = if here is :stuck(_) { " · stuck" } else { "" }
    label = placed.add_boat(boat.name, suffix, at, found.vessels.count(other => other.at == at))
    found.vessels.push(Vessel { id: boat.id, name: boat.name + suffix, here, at, label })
  }

  for place in river.places() {
    shallows = river.landing(place).reach.shallows else continue
    (depth, at) = (shallows.depth_on(day_of(playback.now)), drawn.along(river, place, 0.55))
    label = placed.add_depth("{depth} cm", at)
    found.banks.push(Bank { place, shallows: shallows.name, depth, at, label })
  }

  found
}

fn point_of(drawn: Layout, here: Whereabouts) -> Point {
  match here {
    :moored(place) | :stuck(place) => drawn.points[place]
    :under_way(place, share) => drawn.along(state.plan.river, place, share)
  }
}

pub view Sandbank(bank: Bank, scale: F64) {
  size = (1.7 - F64(bank.depth) / 120.0).clamp(0.4, 1.6)

  <g
    class="sandbank"
    transform="translate({bank.at.x} {bank.at.y})"
    data-tip="{bank.shallows} has {bank.depth} cm on {words.day_name(day_of(playback.now))}"
    tabindex={tab_stop(bank.label)}
  >
    <path d="M-15 1C-14 -6 -5 -8 2 -7S16 -5 15 1S5 8 -2 7S-16 7 -15 1Z" transform="scale({size})"/>
    if bank.label is some(label) { <Caption name={label} scale={scale}/> }
  </g>
}

// Boats that share a spot may hide each other, so the tooltip names them all.
pub view BoatMark(vessel: Vessel, fleet: [Vessel], scale: F64) {
  together = fleet.filter(other => other.at == vessel.at).map(other => other.name).join(", ")
  landing = vessel.here.landing().map(place => " at {state.plan.river.name(place)}") else ""
  is_tied_up = vessel.here.landing() is not none

  <g
    class="boat"
    class.stuck={vessel.here is :stuck(_)}
    data-boat={color_of(vessel.id)}
    data-tip={together + landing}
    tabindex={tab_stop(vessel.label)}
    transform="translate({vessel.at.x} {vessel.at.y})"
  >
    // One that's tied up is only drawn if it has no tag, and then beside its landing.
    if not is_tied_up or vessel.label is none {
      <path
        d="M-12 -1H12L8 6H-8ZM-6 -1V-8H4V-1Z"
        transform="translate({if is_tied_up { 24 } else { 0 }})"
      />
    }
    if vessel.label is some(label) { <Caption name={label} scale={scale} is_tag/> }
  </g>
}
