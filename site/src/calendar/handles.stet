// The handles that move a departure or the end of a stopover, by the pointer or the keys.
import icons { Icon }
import page
import extra/sortable/dragging
import ../cleanup
import ../rules/moves { Move }
import ../rules/season { Hour, Minute }
import ../rules/stop { max_hours }
import ../state
import ../words
import ./scale
import ./track { Call }

pub view DepartureHandle(trip: Int, departure: Hour) {
  live season = state.plan.season

  <Handle
    class="departure"
    aria-label="Departure of trip {trip}"
    aria-valuemin={@season.first_day * 24}
    aria-valuemax={@season.last_day * 24 + 23}
    aria-valuenow={departure}
    time={departure * 60}
    text={words.moment(departure * 60)}
    on.aim={state.show_move(Move.departure(trip, moves.daylight_hour_near(@season, value)))}
    on.step={state.make_move(
      :departure(trip, moves.daylight_hour_after(@season, departure, value))
    )}
  >
    <Icon name={icons.ship}/>
  </Handle>
}

pub view StopoverHandle(trip: Int, call: Call) {
  live hours = (call.ends - call.begins) / 60
  live kind = if call.stop.collects { "Collecting stop" } else { "Stopover" }

  // It may cover the stop's own mark, so it says as much as that does.
  <Handle
    class="stopover"
    class.late={call.is_late(state.plan.season)}
    data-tip={call.tip(state.plan)}
    style.top="{call.y}%"
    aria-label="{@kind} of trip {trip} at {state.plan.river.name(call.stop.place)}"
    aria-valuemin={0}
    aria-valuemax={max_hours}
    aria-valuenow={@hours}
    time={call.ends}
    text="Stays {words.span(@hours * 60)}, until {words.moment(call.ends)}"
    on.aim={state.show_move(Move.stay(trip, call.stop, (value - call.begins + 30) / 60))}
    on.step={state.make_move(:stay(trip, call.stop, @hours + value))}
  ></Handle>
}

// `on.aim` is given the time that it has been dragged to, and `on.step` a number of hours.
view Handle(time: Minute, text: Str, on.aim: Minute, on.step: Int, children: view(), ...div) {
  live x = scale.x_of(state.plan.season, time)

  // How far the pointer was from the handle's own time, so that it doesn't jump as it's picked up.
  var grip = 0.0

  live drag = dragging.drag<Bool>(
    on.lift: follow(),
    on.follow: follow(),
    on.drop: put_down(),
    on.cancel: state.show_move(none),
  )

  // A handle that's taken off the page hears no drop or cancel.
  task show_only_while_held {
    run while @drag.is_lifted

    await cleanup.when_stopped(() => state.show_move(none))
  }

  fn pick_up(event: PointerEvent) {
    if @drag.begin(true, event.handle, on_handle: true) {
      @grip = across_calendar(event.client_x) - @x
    }
  }

  fn follow() {
    on.aim(scale.minute_at(state.plan.season, across_calendar(@drag.pointer.x) - @grip))
  }

  fn put_down() {
    follow()
    state.keep_shown_move()
  }

  fn press(event: KeyEvent) {
    if @drag.is_lifted and event.key == "Escape" {
      @drag.stop()
      state.show_move(none)
    }

    if @drag.is_lifted or event.ctrl or event.meta or event.alt { return }
    hours = hours_for(event.key, event.shift) else return
    event.prevent_default()
    on.step(hours)
  }

  <div
    class="handle"
    class.lifted={@drag.is_lifted}
    class.near-start={@x < 15.0}
    class.near-end={@x > 70.0}
    role="slider"
    tabindex="0"
    aria-valuetext={text}
    style.--x="{@x}%"
    on.pointerdown={pick_up(event)}
    on.keydown={press(event)}
    ...
  >
    children()
    <span class="bubble">{text}</span>
  </div>
}

table hours_for(key: Str, is_shifted: Bool) -> Int? {
  "ArrowRight" or "ArrowUp"  | false => 1
  "ArrowRight" or "ArrowUp"  | true  => 24
  "ArrowLeft" or "ArrowDown" | false => -1
  "ArrowLeft" or "ArrowDown" | true  => -24
  _                          | _     => none
}

// It's measured each time, since the calendar may scroll during a drag.
fn across_calendar(client_x: F64) -> F64 {
  lane = page.rect(".days .lane") else panic("the calendar isn't drawn")
  100.0 * (client_x - lane.x) / lane.width
}
