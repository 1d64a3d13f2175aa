// A row of the calendar for one stretch of shallows, with its depth on each day.
import icons { Icon }
import ../boat_colors { color_of }
import ../rules/shallows { Shallows }
import ../state
import ../words
import ./lane { Lane }

pub view WaterRow(shallows: Shallows, before: Str) {
  live days = state.plan.season.days()
  live deepest = max(1, @days.map(day => shallows.depth_on(day)).max() else 1)

  <div class="calendar-row water" role="group" aria-label="Depth at {shallows.name}">
    <div class="row-head">
      <strong><Icon name={icons.waves}/>{shallows.name}</strong>
      <small>"before {before}, in cm"</small>
    </div>
    <Lane class="cells">
      for day in @days {
        <Depth depth={shallows.depth_on(day)} deepest={@deepest} day={day}/>
      }
    </Lane>
  </div>
}

view Depth(depth: Int, deepest: Int, day: Int) {
  live grounded = state.plan.boats.filter(boat => depth < boat.depth_needed(state.plan.season))
  live verdict = if @grounded.is_empty() {
    "deep enough for every boat"
  } else {
    "too low for {@grounded.map(boat => Text(boat.name)).join(", ")}"
  }

  <div class="depth" data-tip="{words.day_name(day)}: {@verdict}">
    <div class="level" style.height="{depth * 100 / deepest}%"></div>
    <span>{depth}</span>
    <div class="grounded">
      for boat in @grounded { <i data-boat={color_of(boat.id)}></i> }
    </div>
  </div>
}
