// The moment that the map shows, which can be played forward.
import ./calendar/scale
import ./rules/season { Minute, midnight }
import ./state

const seconds_a_day = 1.6

// It's kept as a percentage across the calendar, so that it plays quickly through the nights, and
// is still on the calendar when the dates change.
var chosen: F64? = none

pub var is_playing = false

// Until the person chooses, the map shows the thick of things.
live middle_day = state.plan.season.first_day + state.plan.season.day_count() / 2
pub live position = @chosen else scale.x_of(state.plan.season, midnight(@middle_day) + 14 * 60)

pub live now: Minute =
  min(scale.minute_at(state.plan.season, @position), state.plan.season.end() - 1)

// The villages whose votes are still to be picked up.
pub live votes_waiting =
  state.collections.filter(it => it.is_waiting(state.plan.season, @now)).map(it => it.place)

pub fn go_to(minute: Int) {
  @is_playing = false
  @chosen = scale.x_of(state.plan.season, minute)
}

pub fn toggle() {
  if @chosen is none or @position >= 100.0 { @chosen = 0.0 }
  @is_playing = not @is_playing
}

task play {
  run while @is_playing

  var last_frame = await Window.next_frame()
  while @position < 100.0 {
    frame = await Window.next_frame()

    // A hidden tab gets no frames, so a long gap isn't made up.
    seconds = min(frame - last_frame, 250.0) / 1000.0
    last_frame = frame
    @chosen = min(100.0, @position + seconds / seconds_a_day * scale.day_width(state.plan.season))
  }

  @is_playing = false
}
