// The river as a picture, with what becomes of each village.
import extra/zoomable { Zoomable }
import ../playback
import ../rules/river { Place, base }
import ../state
import ../verdict { fate_name }
import ../words
import ./layout { Point }
import ./moving { Boats, Sandbank }

live drawn = layout.of(state.plan.river)

pub view RiverMap() {
  // The whole river would be too small to read on a phone.
  var zoom = zoomable.Zoom.new(scale: if Window.size().0 < 600 { 2.4 } else { 1.0 })

  live places = state.plan.river.places()

  <Zoomable label="Map of the river" zoom={edit @zoom} fills>
    <svg
      class="river-map"
      viewBox="0 0 {@drawn.width} {@drawn.height}"
      role="img"
      aria-label="The river and its landings"
    >
      for place in @places {
        <polyline class="bank" points={course(place)} stroke-width={breadth(place) + 9}/>
      }
      for place in @places {
        <polyline class="water" points={course(place)} stroke-width={breadth(place)}/>
      }
      for place in @places { <CurrentMark place={place}/> }
      for place in @places { <Sandbank drawn={@drawn} place={place}/> }
      <BaseMark/>
      for place in @places { <LandingMark place={place}/> }
      <Boats drawn={@drawn}/>
    </svg>
  </Zoomable>
}

fn course(place: Place) -> Text {
  List
    .filled_by(25, step => {
      point = @drawn.along(state.plan.river, place, F64(step) / 24.0)
      "{point.x.to_fixed(1)},{point.y.to_fixed(1)}"
    })
    .join(" ")
}

// A reach is wider for each branch that joins it.
fn breadth(place: Place) -> Int { min(20, 6 + 3 * layout.ends(state.plan.river, place)) }

// An arrowhead that points the way that the water flows.
view CurrentMark(place: Place) {
  river = state.plan.river
  downstream = if river.landing(place).reach.lies == :upstream { 0.24 } else { 0.28 }
  (at, next) = (@drawn.along(river, place, 0.26), @drawn.along(river, place, downstream))
  degrees = (next.y - at.y).atan2(next.x - at.x) * 57.3

  <path
    class="current"
    d="M-2 -2.6L1 0L-2 2.6"
    transform="translate({at.x} {at.y}) rotate({degrees})"
  />
}

view BaseMark() {
  point = @drawn.points[base]

  <g class="base" transform="translate({point.x} {point.y})">
    <path d="M-10 9V-3L0 -11L10 -3V9Z"/>
    <text y="-18">{words.shortened(state.plan.river.base_name)}</text>
  </g>
}

// A village's ring has the color of its fate, and fills in when its equipment lands.
view LandingMark(place: Place) {
  live delivery = state.deliveries.first_where(it => it.place == place)
  live has_landed = @delivery?.fate is some(:in_time(time) | :late(time)) and time <= playback.now

  landing = state.plan.river.landings.get(place - 1) else return
  point = @drawn.points[place]

  // The name steps aside where the river comes down from above.
  is_below_fork = point.y > @drawn.points[landing.reach.from].y

  <g
    class="landing"
    class.landed={@has_landed}
    data-fate={@delivery.map(it => fate_name(it))}
    transform="translate({point.x} {point.y})"
  >
    <circle r={if @delivery is none { 4 } else { 8 }}/>
    <text x={if is_below_fork { 18.0 * side_of(point) } else { 0.0 }} y="-16">
      {words.shortened(landing.name)}
    </text>
  </g>
}

fn side_of(point: Point) -> F64 {
  if point.x < @drawn.points[base].x { -1.0 } else { 1.0 }
}
