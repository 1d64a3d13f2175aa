// The river as a picture, with what becomes of each village.
import extra/zoomable { Zoomable }
import ../rules/river { Place, base }
import ../state
import ../verdict { fate_name }
import ./layout { Layout }

live drawn = layout.of(state.plan.river)

pub view RiverMap() {
  live places = state.plan.river.places()

  <Zoomable label="Map of the river" fills>
    <svg
      class="river-map"
      viewBox="0 0 {@drawn.width} {@drawn.height}"
      role="img"
      aria-label="The river and its landings"
    >
      for place in @places {
        <polyline class="bank" points={course(place)} stroke-width={breadth(place) + 9}/>
      }
      for place in @places {
        <polyline class="water" points={course(place)} stroke-width={breadth(place)}/>
      }
      for place in @places { <CurrentMark place={place}/> }
      <BaseMark/>
      for place in @places { <LandingMark place={place}/> }
    </svg>
  </Zoomable>
}

fn course(place: Place) -> Text {
  List
    .filled_by(25, step => {
      point = @drawn.along(state.plan.river, place, F64(step) / 24.0)
      "{point.x.to_fixed(1)},{point.y.to_fixed(1)}"
    })
    .join(" ")
}

// A reach is wider for each branch that joins it.
fn breadth(place: Place) -> Int { min(20, 6 + 3 * layout.ends(state.plan.river, place)) }

// An arrowhead that points the way that the water flows.
view CurrentMark(place: Place) {
  river = state.plan.river
  downstream = if river.landing(place).reach.lies == :upstream { 0.24 } else { 0.28 }
  (at, next) = (@drawn.along(river, place, 0.26), @drawn.along(river, place, downstream))
  degrees = (next.y - at.y).atan2(next.x - at.x) * 57.3

  <path
    class="current"
    d="M-2 -2.6L1 0L-2 2.6"
    transform="translate({at.x} {at.y}) rotate({degrees})"
  />
}

view BaseMark() {
  point = @drawn.points[base]

  <g class="base" transform="translate({point.x} {point.y})">
    <path d="M-10 9V-3L0 -11L10 -3V9Z"/>
    <text y="-18">{shortened(state.plan.river.base_name)}</text>
  </g>
}

view LandingMark(place: Place) {
  point = @drawn.points.get(place) else return
  delivery = state.deliveries.first_where(it => it.place == place)

  <g
    class="landing"
    data-fate={delivery.map(it => fate_name(it))}
    transform="translate({point.x} {point.y})"
  >
    <circle r={if delivery is none { 4 } else { 8 }}/>
    <text y="-16">{shortened(state.plan.river.name(place))}</text>
  </g>
}

fn shortened(name: Str) -> Text {
  if name.size <= 18 { name } else { name.first_bytes(16) + "…" }
}
