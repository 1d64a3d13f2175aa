// The moment that the map shows, which can be played forward.
import ./calendar/scale
import ./rules/season { Minute }
import ./state

const seconds_a_day = 1.6

// It's kept as a percentage across the calendar, so that it plays quickly through the nights, and
// is still on the calendar when the dates change.
pub var position = 53.0
pub var is_playing = false

// The page opens in the thick of things, but Play starts from the first day unless the person has
// paused it or chosen a time.
var is_chosen = false

pub live now: Minute =
  min(scale.minute_at(state.plan.season, @position), state.plan.season.end() - 1)

pub fn go_to(minute: Int) {
  (@is_playing, @is_chosen) = (false, true)
  @position = scale.x_of(state.plan.season, minute)
}

pub fn toggle() {
  if not @is_chosen or @position >= 99.0 { @position = 0.0 }
  (@is_playing, @is_chosen) = (not @is_playing, true)
}

task play {
  run while @is_playing

  var last_frame = await Window.next_frame()
  while @position < 100.0 {
    frame = await Window.next_frame()

    // A hidden tab gets no frames, so a long gap isn't made up.
    seconds = min(frame - last_frame, 250.0) / 1000.0
    last_frame = frame
    @position = min(100.0, @position + seconds / seconds_a_day * scale.day_width(state.plan.season))
  }

  @is_playing = false
}
