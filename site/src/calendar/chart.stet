// Draws a trip's track across the calendar.
import icons { Icon }
import ../rules/departures { Departures }
import ../rules/outings { Outing }
import ../state
import ../tapped_tip
import ./handles { DepartureHandle, StopoverHandle }
import ./lane { Lane }
import ./scale
import ./track { Bar, Call }

fn x_of(minute: Int) -> F64 { scale.x_of(state.plan.season, minute) }

pub view Chart(outing: Outing, departures: Departures) {
  live drawn = track.of(state.plan, outing)

  <Lane>
    <div class="plot" class.leaves-late={x_of(outing.voyage.departure * 60) > 25.0}>
      for bar in @drawn.bars { <BarStrip bar={bar}/> }
      if not outing.voyage.legs.is_empty() { <WorkingHours departures={departures}/> }
      <svg viewBox="0 0 100 100" preserveAspectRatio="none" aria-hidden="true">
        for i, stroke in @drawn.strokes key i {
          <line
            class={stroke.activity.name}
            x1={stroke.x1}
            y1={stroke.y1}
            x2={stroke.x2}
            y2={stroke.y2}
          />
        }
      </svg>
      for call in @drawn.calls { <CallMark call={call}/> }
      if @drawn.strokes.last() is some(last) and outing.journey.ending != :home {
        <span class="stuck-label" style.top="{last.y2}%">
          <Icon name={icons.anchor}/>
          if outing.is_trapped() { "Trapped" } else { "Stopped" }
        </span>
      }
      <DepartureHandle trip={outing.voyage.trip} departure={outing.voyage.departure}/>
      for call in @drawn.calls { <StopoverHandle trip={outing.voyage.trip} call={call}/> }
    </div>
  </Lane>
}

view BarStrip(bar: Bar) {
  live season = state.plan.season

  <div
    class="bar"
    role="img"
    tabindex="0"
    aria-label={bar.name}
    data-tip={bar.name}
    style.top="{bar.y}%"
    on.click={tapped_tip.show(event, bar.name)}
  >
    for day in bar.low_days {
      is_elsewhere = bar.days_elsewhere.has(day)
      <span
        class="sand"
        class.elsewhere={is_elsewhere}
        data-tip={
          if is_elsewhere {
            some("The boat is on another branch, and doesn't cross {bar.name}.")
          } else {
            none
          }
        }
        style.left="{scale.x_of_day(@season, day)}%"
        style.width="{scale.day_width(@season)}%"
      ></span>
    }
    <small>{bar.name}</small>
  </div>
}

view WorkingHours(departures: Departures) {
  for (from, to) in departures.runs() key from {
    <span
      class="working"
      style.left="{x_of(from * 60)}%"
      style.right="{100.0 - x_of(to * 60)}%"
    ></span>
  }
  if departures.latest is some(hour) {
    <span class="latest" style.left="{x_of(hour * 60)}%">"latest"</span>
  }
}

view CallMark(call: Call) {
  live name = state.plan.river.name(call.place)
  live is_late = call.is_late(state.plan.season)

  <span
    class="call-name"
    class.late={@is_late}
    style.top="{call.y}%"
    style.width="{x_of(call.arrives)}%"
  >
    {@name}
    if @is_late { " · late" }
  </span>
  <span
    class="call"
    data-fate={if not call.delivers { none } else if @is_late { "late" } else { "in-time" }}
    data-tip={call.tip(state.plan)}
    on.click={tapped_tip.show(event, call.tip(state.plan))}
    style.left="{x_of(call.arrives)}%"
    style.top="{call.y}%"
  ></span>
}
