// Draws a trip's track across the calendar.
import icons { Icon }
import ../labels { Label }
import ../rules/departures { Departures }
import ../rules/outings { Outing }
import ../state
import ../words
import ./handles { DepartureHandle, StopoverHandle }
import ./lane { Lane }
import ./names { Names }
import ./scale
import ./track { Bar, Call, HandIn, Track }

fn x_of(minute: Int) -> F64 { scale.x_of(state.plan.season, minute) }

// `width` is in pixels, and is none until the calendar has been measured.
pub view Chart(outing: Outing, departures: Departures, width: Int?) {
  live drawn = track.of(state.plan, outing, state.collections)
  live placed = width.map(pixels => names.of(state.plan, outing, @drawn, departures.latest, pixels))

  <Lane>
    <div class="plot">
      for bar in @drawn.bars { <BarStrip bar={bar}/> }
      if not outing.voyage.legs.is_empty() { <WorkingHours departures={departures}/> }
      <svg viewBox="0 0 100 100" preserveAspectRatio="none" aria-hidden="true">
        for i, stroke in @drawn.strokes key i {
          <line
            class={stroke.activity.name}
            x1={stroke.x1}
            y1={stroke.y1}
            x2={stroke.x2}
            y2={stroke.y2}
          />
        }
      </svg>
      if @placed is some(placed) {
        <Words drawn={@drawn} placed={placed} is_trapped={outing.is_trapped()}/>
      }
      for call in @drawn.calls { <CallMark call={call}/> }
      for hand_in in @drawn.hand_ins { <HandInMark hand_in={hand_in}/> }
      <DepartureHandle trip={outing.voyage.trip} departure={outing.voyage.departure}/>
      for call in @drawn.calls { <StopoverHandle trip={outing.voyage.trip} call={call}/> }
    </div>
  </Lane>
}

view BarStrip(bar: Bar) {
  live season = state.plan.season

  <div
    class="bar"
    role="img"
    tabindex="0"
    aria-label={bar.name}
    data-tip={bar.name}
    style.top="{bar.y}%"
  >
    for day in bar.low_days {
      is_elsewhere = bar.days_elsewhere.has(day)
      <span
        class="sand"
        class.elsewhere={is_elsewhere}
        data-tip={
          if is_elsewhere {
            some("The boat is on another branch, and doesn't cross {bar.name}.")
          } else {
            none
          }
        }
        style.left="{scale.x_of_day(@season, day)}%"
        style.width="{scale.day_width(@season)}%"
      ></span>
    }
  </div>
}

view WorkingHours(departures: Departures) {
  for (from, to) in departures.runs() key from {
    <span
      class="working"
      style.left="{x_of(from * 60)}%"
      style.right="{100.0 - x_of(to * 60)}%"
    ></span>
  }
  if departures.latest is some(hour) {
    <span class="latest" style.left="{x_of(hour * 60)}%"></span>
  }
}

view Words(drawn: Track, placed: Names, is_trapped: Bool) {
  <svg
    class="tethers"
    viewBox="0 0 {placed.width} {names.plot_height}"
    preserveAspectRatio="none"
    aria-hidden="true"
  >
    for stop, name in placed.calls key stop {
      (x, y) = name.tether else continue
      <path d="M{x} {y}L{name.label.spot.x} {name.label.spot.y}"/>
    }
  </svg>
  if placed.latest is some(label) {
    <Tag class="latest-name" label={label} across={placed.width}>{names.last_chance}</Tag>
  }
  if placed.stuck is some(label) {
    <Tag class="stuck-label" label={label} across={placed.width}>
      <Icon name={icons.anchor}/>
      if is_trapped { "Trapped" } else { "Stopped" }
    </Tag>
  }
  for bar in drawn.bars {
    label = placed.bars.get(bar.place) else continue
    <Tag class="bar-name" label={label} across={placed.width} data-tip={bar.name}>
      <span>{bar.name}</span>
    </Tag>
  }
  for i, label in placed.asides key i {
    <Tag
      class="aside"
      label={label}
      across={placed.width}
      data-tip="The boat is on another branch, and doesn't cross this sand."
    >
      <span>{names.other_branch}</span>
    </Tag>
  }
  for call in drawn.calls {
    name = placed.calls.get(call.stop) else continue
    is_late = call.is_late(state.plan.season)
    <Tag
      class="call-name"
      class.late={is_late}
      label={name.label}
      across={placed.width}
      data-tip={call.tip(state.plan)}
    >
      if name.is_only_late {
        {names.late}
      } else {
        <span>{state.plan.river.name(call.stop.place)}</span>
        if is_late { " · {names.late}" }
      }
    </Tag>
  }
}

// It's placed by percentages, so that it keeps to its mark on paper. A <span> in it is cut short if
// it doesn't fit.
view Tag(label: Label, across: Int, children: view(), ...div) {
  <div
    class="tag"
    class.from-end={label.spot.align == :end}
    style.left="{100.0 * F64(label.area.left) / F64(across)}%"
    style.top="{label.area.top}px"
    style.width="{100.0 * F64(label.area.width) / F64(across)}%"
    ...
  >
    children()
  </div>
}

view CallMark(call: Call) {
  live is_late = call.is_late(state.plan.season)

  <span
    class="call"
    class.pickup={call.stop.collects}
    class.no-vote={call.deed == :no_vote}
    data-fate={if call.deed != :delivery { none } else if @is_late { "late" } else { "in-time" }}
    data-tip={call.tip(state.plan)}
    style.left="{x_of(call.begins)}%"
    style.top="{call.y}%"
  ></span>
}

view HandInMark(hand_in: HandIn) {
  villages = hand_in.villages.map(place => state.plan.river.name(place)).join(", ")
  is_late = not state.plan.season.is_back_in_time(hand_in.time)
  tip = "Hands in the votes from {villages} on {words.moment(hand_in.time)}"
    + (if is_late { ", too late" } else { "" })

  <span
    class="hand-in"
    role="img"
    tabindex="0"
    aria-label={tip}
    data-tip={tip}
    data-fate={if is_late { "late" } else { "in-time" }}
    style.left="{x_of(hand_in.time)}%"
  >
    <Icon name={icons.vote}/>
  </span>
}
