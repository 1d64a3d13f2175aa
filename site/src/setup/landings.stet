// The river's landings, each with the water that leads to it.
import fields
import icons { Icon }
import extra/data_table { column }
import widgets/toasts
import ../rules/river { Direction, Place, River, Speed, base }
import ../rules/river_edits
import ../state
import ../typed_field { TypedField }
import ./landing_form { LandingForm }
import ./parts { Intro, RowButtons, confirm_removal }

data Row {
  place: Place,
  name: Text,
  voters: Int?,
  from: Text,
  lies: Direction,
  distance: Int,
  current: Speed,
  shallows: Text?,
}

Row is fields.Fields

fn row_of(river: River, place: Place) -> Row {
  landing = river.landing(place)
  reach = landing.reach
  Row {
    place,
    name: landing.name,
    voters: landing.voters.map(count => Int(count)),
    from: river.name(reach.from),
    lies: reach.lies,
    distance: reach.distance,
    current: reach.current,
    shallows: reach.shallows.map(shallows => Text(shallows.name)),
  }
}

data Editing { river: River, place: Place? }

pub view Landings() {
  var editing: Editing? = none

  live rows = state.plan.river.places().map(place => row_of(state.plan.river, place))
  live columns = [
    column("name", "Landing"),
    column("voters", "Voters"),
    column("from", "Reached from"),
    column("lies", "Lies"),
    column("distance", "Distance, km"),
    column("current", "Current, km/h"),
    column("shallows", "Shallows"),
    data_table.actions_column("Changes", width: 128),
  ]
  live table = data_table.table(@rows, row => "{row.place}", @columns, is_paged: false)

  fn open(place: Place?) { @editing = Editing { river: state.plan.river, place } }

  <Intro button="Add landing" on.add={open(none)}><BaseNameField/></Intro>
  <data_table.Table
    table={@table}
    label="Landings"
    empty="Add each village, and each landing where a boat can spend the night, working outward from the base."
  >
    view cell(row, field) {
      if field == "actions" {
        <RowButtons name={row.name} on.open={open(row.place)} on.remove={remove(row.place)}>
          <button
            class="ghost icon small"
            aria-label="Add a landing halfway to {row.name}"
            data-tip="Add a landing halfway there"
            disabled={row.distance < 2}
            on.click={state.change(it => river_edits.split_reach(edit it, row.place))}
          >
            <Icon name={icons.git_commit_horizontal}/>
          </button>
        </RowButtons>
      } else {
        "{@table.cell_text(row, field)}"
      }
    }
  </data_table.Table>
  if @editing is some(opened) {
    <LandingForm river={opened.river} place={opened.place} on.close={@editing = none}/>
  }
}

view BaseNameField() {
  var name = state.plan.river.base_name

  fn report_if_taken() {
    if not river_edits.is_name_free(state.plan.river, @name, base) {
      toasts.show("Another landing has that name.", kind: :error)
    }
  }

  <TypedField
    entry={edit @name}
    draft={entry => :base_name(entry)}
    shown={state.plan.river.base_name}
  >
    <label class="base">
      "Boats start from"
      <input value={edit @name} on.change={report_if_taken()}/>
    </label>
  </TypedField>
}

action remove(place: Place) {
  skip if running

  river = copy state.plan.river
  beyond = river_edits.cut_off_by(river, place).map(other => river.name(other))
  detail = if beyond.is_empty() {
    "Any stop there goes too."
  } else {
    "What lies beyond it goes too: {beyond.join(", ")}."
  }

  if await confirm_removal("Remove {river.name(place)}?", detail) {
    state.change(it => river_edits.remove_landing(edit it, place))
  }
}
