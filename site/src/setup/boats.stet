// The fleet, and the form for a boat.
import fields
import extra/data_table { column }
import ../boat_colors { color_of }
import ../rules/legs { Boat }
import ../rules/plan { Plan }
import ../rules/river { Speed }
import ../rules/season { Centimeters }
import ../rules/setup_edits
import ../rules/shallows { Name }
import ../state
import ./parts { FormButtons, FormDialog, Intro, RowButtons, confirm_removal }

data Row { boat: Boat, needs: Int, trips: Int }

Row is fields.Fields

pub view Boats() {
  // It's none inside for a boat that's being added.
  var editing: Boat?? = none

  live rows = state.plan.boats.map(boat => Row {
    boat,
    needs: boat.depth_needed(state.plan.season),
    trips: state.plan.trips.count(trip => trip.boat == boat.id),
  })

  live columns = [
    column("boat.name", "Boat"),
    column("boat.speed", "Speed, km/h"),
    column("boat.draft", "Draft, cm"),
    column("needs", "Water needed, cm"),
    column("trips", "Trips"),
    data_table.actions_column("Changes", width: 96),
  ]
  live table = data_table.table(@rows, row => "{row.boat.id}", @columns, is_paged: false)

  <Intro button="Add boat" on.add={@editing = some(none)}>
    "To cross shallows, a boat needs its draft and {state.plan.season.margin} cm more under the keel."
  </Intro>
  <data_table.Table table={@table} label="Boats" empty="There are no boats yet.">
    view cell(row, field) {
      match field {
        "boat.name" => <b data-boat={color_of(row.boat.id)} style.color="var(--boat)">
          {row.boat.name}
        </b>
        "actions" => <RowButtons
          name={row.boat.name}
          on.open={@editing = some(some(row.boat))}
          on.remove={remove(row)}
        />
        else => "{@table.cell_text(row, field)}"
      }
    }
  </data_table.Table>
  if @editing is some(boat) { <BoatForm boat={boat} on.close={@editing = none}/> }
}

action remove(row: Row) {
  skip if running

  detail = what_is_lost(state.plan, row.boat)
  if row.trips == 0 or await confirm_removal("Remove {row.boat.name} and its trips?", detail) {
    state.change(it => setup_edits.remove_boat(edit it, row.boat.id))
  }
}

fn what_is_lost(plan: Plan, boat: Boat) -> Text {
  trips = plan.trips.filter(trip => trip.boat == boat.id)
  carried = plan.carriers.count((_, carrier) => trips.any(trip => trip.id == carrier))
  collected = trips.sum(trip => trip.stops.count(stop => stop.collects))

  var losses = List<Text>()
  if carried > 0 {
    losses.push(
      "The equipment for {carried.with_noun("village", "villages")} will be listed as missing."
    )
  }

  if collected > 0 {
    losses.push("Nothing will collect the votes from {collected.with_noun("village", "villages")}.")
  }

  if losses.is_empty() { "No equipment or votes depend on it." } else { losses.join(" ") }
}

view BoatForm(boat: Boat?, on.close) {
  live is_outdated = boat is some(opened) and not state.plan.boats.has(opened)

  fn save(name: Name, speed: Speed, draft: Centimeters) {
    if @is_outdated { return }
    id = boat?.id else setup_edits.next_boat_id(state.plan)
    state.change(it => setup_edits.put_boat(edit it, Boat { id, name: name.trim(), speed, draft }))
    on.close()
  }

  <FormDialog
    title={if boat is none { "Add a boat" } else { "Edit the boat" }}
    on.close={on.close()}
  >
    // allow(unchecked-edit): `save` refuses if the boat has changed since the form was opened.
    <form on.submit={save(form)}>
      <label>"Name" <input name="name" autocomplete="off" value={boat?.name}/></label>
      <label>
        "Speed in still water, km/h" <input name="speed" inputmode="decimal" value={boat?.speed}/>
      </label>
      <label>
        "Draft when loaded, cm" <input name="draft" inputmode="numeric" value={boat?.draft}/>
      </label>
      if @is_outdated {
        <p class="alert danger" role="alert">
          "This boat was changed in another tab. Cancel, and open it again."
        </p>
      }
      <FormButtons on.cancel={on.close()}/>
    </form>
  </FormDialog>
}
