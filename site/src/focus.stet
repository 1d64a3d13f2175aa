// Which part of the plan the person is looking at.

// The trip whose details are open.
pub var open_trip: Int? = none

pub fn toggle_trip(id: Int) {
  @open_trip = if @open_trip == id { none } else { id }
}

pub action show_trip(id: Int) {
  restart if running

  @open_trip = id
  await next_draw()
  Window.scroll_into_view("trip-{id}")
  Window.focus("toggle-{id}")
}
