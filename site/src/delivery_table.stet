// Lists every village, with the trip that carries its equipment and when that lands.
import fields
import extra/data_table { column }
import widgets/menus
import ./rules/deliveries { Delivery }
import ./rules/plan { Plan }
import ./rules/river { Place }
import ./rules/season { midnight }
import ./rules/trip_edits
import ./state
import ./words

data Row {
  place: Place,
  village: Text,
  voters: Int,
  distance: Int,
  trip: Int?,
  lands: Int?,
  status: Status,
}

Row is fields.Fields

// They sort with the worst first.
table Status | label: Str | tone: Literal {
  missing    | "Missing"  | "danger"
  late       | "Too late" | "warning"
  in_time    | "In time"  | "success"
}

fn row_of(plan: Plan, delivery: Delivery) -> Row {
  landing = plan.river.landing(delivery.place)
  (status, lands): (Status, Int?) = match delivery.fate {
    :in_time(time) => (:in_time, time)
    :late(time) => (:late, time)
    :missing => (:missing, none)
  }

  Row {
    place: delivery.place,
    village: landing.name,
    voters: landing.voters else 0,
    distance: plan.river.distance_from_base(delivery.place),
    trip: delivery.trip,
    lands,
    status,
  }
}

pub view DeliveryTable() {
  live rows = state.deliveries.map(delivery => row_of(state.plan, delivery))
  live columns = [
    column("village", "Village"),
    column("voters", "Voters"),
    column("distance", "Km from base"),
    column("status", "Equipment"),
    column("lands", "Lands"),
    column("margin", "Margin", width: 190, has_data: false),
    column("trip", "Carried by", width: 230, has_data: false),
  ]
  live table = data_table.table(@rows, row => "{row.place}", @columns, is_paged: false)

  <data_table.Table
    table={@table}
    label="Deliveries"
    empty="There are no villages yet. Add them under River."
  >
    view cell(row, field) {
      match field {
        "status" => <span class="status {row.status.tone}">{row.status.label}</span>
        "lands" => if row.lands is some(time) { {words.moment(time)} }
        "margin" => if row.lands is some(time) { <span class="muted">{margin(time)}</span> }
        "trip" => <Carrier row={row}/>
        else => "{@table.cell_text(row, field)}"
      }
    }
  </data_table.Table>
}

fn margin(lands: Int) -> Text {
  spare = midnight(state.plan.season.voting_day) - lands
  if spare > 0 { "{words.span(spare)} to spare" } else { "{words.span(-spare)} late" }
}

// A plain <select> would move the equipment, and its stop, to each trip that the arrow keys pass.
view Carrier(row: Row) {
  fn give_to(trip: Int?) {
    state.change(it => trip_edits.give_to(edit it, row.place, trip))
  }

  <menus.Select id="carrier-{row.place}" aria-label="Trip for {row.village}" style.width="100%">
    view label() { {trip_name(row.trip)} }
    <menus.Option selected={row.trip is none} on.click={give_to(none)}>
      {trip_name(none)}
    </menus.Option>
    for trip in state.plan.trips {
      <menus.Option selected={row.trip == trip.id} on.click={give_to(trip.id)}>
        {trip_name(trip.id)}
      </menus.Option>
    }
  </menus.Select>
}

fn trip_name(id: Int?) -> Text {
  trip = state.plan.trips.first_where(it => it.id == id) else return "No trip"
  "Trip {trip.id}, {state.plan.boat_of(trip).name}"
}
