// Lists every village, with the trips that carry its equipment and its votes, and when those land.
import fields
import extra/data_table { column }
import widgets/menus
import ./rules/collections { Collection }
import ./rules/deliveries { Delivery }
import ./rules/plan { Plan }
import ./rules/river { Place }
import ./rules/season { midnight }
import ./rules/trip_edits
import ./state
import ./words

data Row {
  place: Place,
  village: Text,
  voters: Int,
  distance: Int,
  trip: Int?,
  lands: Int?,
  equipment: Equipment,
  votes: Votes?,
  handed_in: Int?,
  stranded: Text?,
  collector: Int?,
}

Row is fields.Fields

// They sort with the worst first.
table Equipment | label: Str | tone: Literal {
  missing       | "Missing"  | "danger"
  late          | "Too late" | "warning"
  in_time       | "In time"  | "success"
}

table Votes   | label: Str    | tone: Literal {
  no_vote     | "No vote"     | "danger"
  uncollected | "Uncollected" | "danger"
  stranded    | "Stranded"    | "danger"
  late        | "Late"        | "warning"
  in_time     | "In time"     | "success"
}

table votes_of(fate: collections.Fate) -> Votes {
  :no_vote           => :no_vote
  :uncollected       => :uncollected
  :stranded(_, _, _) => :stranded
  :late(_, _)        => :late
  :in_time(_, _)     => :in_time
}

fn row_of(plan: Plan, delivery: Delivery, collection: Collection?) -> Row {
  landing = plan.river.landing(delivery.place)
  (equipment, lands): (Equipment, Int?) = match delivery.fate {
    :in_time(time) => (:in_time, time)
    :late(time) => (:late, time)
    :missing => (:missing, none)
  }

  Row {
    place: delivery.place,
    village: landing.name,
    voters: landing.voters else 0,
    distance: plan.river.distance_from_base(delivery.place),
    trip: delivery.trip,
    lands,
    equipment,
    votes: collection.map(it => votes_of(it.fate)),
    handed_in: collection?.handed_in(),
    stranded: if collection?.fate is some(:stranded(_, boat, place)) {
      some("On {boat}, at {plan.river.name(place)}")
    } else {
      none
    },
    collector: collection?.trip,
  }
}

fn equipment_columns() -> List<data_table.Column> {
  [
    column("village", "Village"),
    column("voters", "Voters"),
    column("distance", "Km from base"),
    column("equipment", "Equipment"),
    column("lands", "Lands"),
    column("margin", "Margin", width: 190, has_data: false),
    column("trip", "Carried by", width: 230, has_data: false),
  ]
}

// So that these fit a laptop's screen, the margin goes under the time that the equipment lands.
fn columns_with_votes() -> List<data_table.Column> {
  [
    column("village", "Village", width: 135),
    column("voters", "Voters", width: 80),
    column("distance", "Km from base", width: 120),
    column("equipment", "Equipment", width: 110),
    column("lands", "Lands", width: 140),
    column("trip", "Carried by", width: 180, has_data: false),
    column("votes", "Votes", width: 115),
    column("handed_in", "Handed in", width: 140),
    column("collector", "Collected by", width: 180, has_data: false),
  ]
}

pub view DeliveryTable() {
  live rows = state.deliveries.map(
    delivery => row_of(
      state.plan,
      delivery,
      state.collections.first_where(it => it.place == delivery.place),
    )
  )
  live has_votes = state.plan.season.brings_votes_home()
  live columns = if @has_votes { columns_with_votes() } else { equipment_columns() }
  live table = data_table.table(@rows, row => "{row.place}", @columns, is_paged: false)

  <data_table.Table
    table={@table}
    class.with-votes={@has_votes}
    label="Deliveries"
    empty="There are no villages yet. Add them under River."
  >
    view cell(row, field) {
      match field {
        "equipment" => <span class="status {row.equipment.tone}">{row.equipment.label}</span>
        "lands" => if row.lands is some(time) {
          {words.moment(time)}
          if @has_votes { <small class="muted">" {margin(time)}"</small> }
        }
        "margin" => if row.lands is some(time) { <span class="muted">{margin(time)}</span> }
        "trip" => <TripChoice
          id="carrier-{row.place}"
          title="Trip for {row.village}"
          chosen={row.trip}
          on.choose={state.change(it => trip_edits.give_equipment_to(edit it, row.place, value))}
        />
        "votes" => if row.votes is some(votes) {
          <span class="status {votes.tone}">{votes.label}</span>
        }
        "handed_in" => if row.handed_in is some(time) {
          {words.moment(time)}
        } else if row.stranded is some(whereabouts) {
          <small>{whereabouts}</small>
        }
        "collector" => <TripChoice
          id="collector-{row.place}"
          title="Collecting trip for {row.village}"
          chosen={row.collector}
          on.choose={state.change(it => trip_edits.give_votes_to(edit it, row.place, value))}
        />
        else => "{@table.cell_text(row, field)}"
      }
    }
  </data_table.Table>
}

fn margin(lands: Int) -> Text {
  spare = midnight(state.plan.season.voting_day) - lands
  if spare > 0 { "{words.span(spare)} to spare" } else { "{words.span(-spare)} late" }
}

// A plain <select> would move the stop to each trip that the arrow keys pass.
view TripChoice(id: HtmlName, title: Str, chosen: Int?, on.choose: Int?) {
  <menus.Select id={id} aria-label={title} style.width="100%">
    view label() { {trip_name(chosen)} }
    <menus.Option selected={chosen is none} on.click={on.choose(none)}>
      {trip_name(none)}
    </menus.Option>
    for trip in state.plan.trips {
      <menus.Option selected={chosen == trip.id} on.click={on.choose(trip.id)}>
        {trip_name(trip.id)}
      </menus.Option>
    }
  </menus.Select>
}

fn trip_name(id: Int?) -> Text {
  trip = state.plan.trips.first_where(it => it.id == id) else return "No trip"
  "Trip {trip.id}, {state.plan.boat_of(trip).name}"
}
