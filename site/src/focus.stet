// Which part of the plan the person is looking at.

pub table Section | title: Str {
  calendar        | "Calendar"
  deliveries      | "Deliveries"
  river           | "River"
  boats           | "Boats"
  dates           | "Dates"
}

pub var section = Section.calendar

// The trip whose details are open.
pub var open_trip: Int? = none

pub fn show(section: Section) { @section = section }

pub fn toggle_trip(id: Int) {
  @open_trip = if @open_trip == id { none } else { id }
}

pub action show_trip(id: Int) {
  restart if running

  (@section, @open_trip) = (Section.calendar, id)
  await next_draw()
  Window.scroll_into_view("trip-{id}")
  Window.focus("toggle-{id}")
}

pub fn show_delivery(place: Int) { show_in_deliveries("carrier-{place}") }

pub fn show_collection(place: Int) { show_in_deliveries("collector-{place}") }

action show_in_deliveries(id: HtmlName) {
  restart if running

  @section = :deliveries
  await next_draw()
  Window.focus(id)
}
