// The river as a picture, with what becomes of each village.
import page
import extra/zoomable { Zoomable }
import ../playback
import ../rules/river { Place, base }
import ../state
import ../verdict { fate_name }
import ./caption { Caption, tab_stop }
import ./layout
import ./moving { BoatMark, Sandbank }
import ./names { Name }

live drawn = layout.of(state.plan.river)

pub view RiverMap() {
  // The whole river would leave room for few names on a phone.
  var zoom = zoomable.Zoom.new(scale: if Window.size().0 < 600 { 2.4 } else { 1.0 })

  // Its width and height in pixels, which are a guess until it has been measured.
  var frame = (900.0, 240.0)

  live places = state.plan.river.places()
  live placed = names.of(state.plan.river, @drawn, @frame, @zoom.scale)
  live scene = moving.scene(@drawn, @placed)

  task measure {
    await next_draw()
    await page.watch_rect(".scene", found => {
      if found is some(rect) and rect.width > 0.0 and rect.height > 0.0 {
        @frame = (rect.width, rect.height)
      }
    })
  }

  // Tab may go to a mark that's outside the frame.
  fn show_focus() {
    mark = page.rect(".river-map :focus") else return
    picture = page.rect(".river-map") else return
    x = (mark.x + mark.width / 2.0 - picture.x) / picture.width
    y = (mark.y + mark.height / 2.0 - picture.y) / picture.height
    @zoom = zoomable.Zoom.new(scale: @zoom.scale, x: x, y: y)
  }

  <Zoomable label="Map of the river" zoom={edit @zoom} fills>
    <svg
      class="river-map"
      viewBox="0 0 {@drawn.width} {@drawn.height}"
      role="group"
      aria-label="The river and its landings"
      on.keyup={if event.key == "Tab" { show_focus() }}
    >
      for place in @places {
        <polyline class="bank" points={course(place)} stroke-width={breadth(place) + 9}/>
      }
      for place in @places {
        <polyline class="water" points={course(place)} stroke-width={breadth(place)}/>
      }
      for place in @places { <CurrentMark place={place}/> }
      for bank in @scene.banks { <Sandbank bank={bank} scale={@placed.scale}/> }
      <BaseMark name={@placed.places.get(base)} scale={@placed.scale}/>
      for place in @places {
        <LandingMark place={place} name={@placed.places.get(place)} scale={@placed.scale}/>
      }
      for vessel in @scene.vessels {
        <BoatMark vessel={vessel} fleet={@scene.vessels} scale={@placed.scale}/>
      }
    </svg>
  </Zoomable>
}

fn course(place: Place) -> Text {
  List
    .filled_by(25, step => {
      point = @drawn.along(state.plan.river, place, F64(step) / 24.0)
      "{point.x.to_fixed(1)},{point.y.to_fixed(1)}"
    })
    .join(" ")
}

// A reach is wider for each branch that joins it.
fn breadth(place: Place) -> Int { min(20, 6 + 3 * layout.ends(state.plan.river, place)) }

// An arrowhead that points the way that the water flows.
view CurrentMark(place: Place) {
  river = state.plan.river
  downstream = if river.landing(place).reach.lies == :upstream { 0.24 } else { 0.28 }
  (at, next) = (@drawn.along(river, place, 0.26), @drawn.along(river, place, downstream))
  degrees = (next.y - at.y).atan2(next.x - at.x) * 57.3

  <path
    class="current"
    d="M-2 -2.6L1 0L-2 2.6"
    transform="translate({at.x} {at.y}) rotate({degrees})"
  />
}

view BaseMark(name: Name?, scale: F64) {
  <PlaceMark class="base" place={base} name={name} scale={scale}>
    <path d="M-10 9V-3L0 -11L10 -3V9Z"/>
  </PlaceMark>
}

// A village's ring has the color of its fate, and fills in when its equipment lands. It has a
// diamond over it while its votes wait.
view LandingMark(place: Place, name: Name?, scale: F64) {
  live delivery = state.deliveries.first_where(it => it.place == place)
  live has_landed = @delivery?.fate is some(:in_time(time) | :late(time)) and time <= playback.now
  live has_votes = playback.votes_waiting.has(place)

  <PlaceMark
    class="landing"
    class.landed={@has_landed}
    data-fate={@delivery.map(it => fate_name(it))}
    place={place}
    name={name}
    scale={scale}
    note={if @has_votes { ": its votes are waiting" } else { "" }}
  >
    <circle r={if @delivery is none { 4 } else { 8 }}/>
    if @has_votes { <path class="votes" d="M0 -11L11 0L0 11L-11 0Z"/> }
  </PlaceMark>
}

view PlaceMark(place: Place, name: Name?, scale: F64, note: Str = "", children: view(), ...g) {
  point = @drawn.points.get(place) else return
  whole = state.plan.river.name(place) + note

  // A finger can hit this, however small the mark is, so long as it stops short of the next one.
  reach = min(16.0 / scale, 38.0)

  <g
    role="img"
    aria-label={whole}
    data-tip={whole}
    tabindex={tab_stop(name)}
    transform="translate({point.x} {point.y})"
    ...
  >
    <rect class="target" x={-reach} y={-reach} width={2.0 * reach} height={2.0 * reach}/>
    children()
    if name is some(shown) { <Caption name={shown} scale={scale}/> }
  </g>
}
