// The part of a landing's form that has its shallows, with a row for each reading.
import icons { Icon }
import ../rules/season { Centimeters }
import ../rules/shallows { Shallows }
import ../state
import ../words

// A row of the forecast keeps its key, and so what's typed in it, when another is removed.
data Row { key id: Int, day: Int?, depth: Centimeters? = none }

fn rows_of(shallows: Shallows?) -> List<Row> {
  found = shallows else return []
  found.readings.map(reading => Row { id: reading.day, day: reading.day, depth: reading.depth })
}

pub view ForecastFields(shallows: Shallows?) {
  var rows = rows_of(shallows)

  fn add_row(day: Int?) {
    @rows.push(Row { id: (@rows.map(row => row.id).max() else 0) + 1, day })
  }

  fn begin() {
    add_row(state.plan.season.first_day)
    add_row(state.plan.season.voting_day)
  }

  if @rows.is_empty() {
    <button type="button" class="small" on.click={begin()}>
      <Icon name={icons.waves}/>"Add shallows on the way"
    </button>
  } else {
    <fieldset>
      <legend>"Shallows on the way"</legend>
      <label>
        "Name of the shallows"
        <input name="shallows_name" autocomplete="off" value={shallows?.name}/>
      </label>
      for index, row in @rows {
        <div class="reading">
          <input
            name="readings.{index}.date"
            type="date"
            aria-label="Date of reading {index + 1}"
            value={row.day.map(day => words.date_of(day))}
          />
          <input
            name="readings.{index}.depth"
            inputmode="numeric"
            placeholder="Depth, cm"
            aria-label="Depth of reading {index + 1}, cm"
            value={row.depth}
          />
          <button
            type="button"
            class="ghost icon small"
            aria-label="Remove reading {index + 1}"
            on.click={@rows.retain(other => other.id != row.id)}
          >
            <Icon name={icons.x}/>
          </button>
        </div>
      }
      <small>
        "Depths are in cm, and change evenly between readings. After the last, falling water goes on falling."
      </small>
      <div class="row">
        <button type="button" class="small" on.click={add_row(none)}>"Add a reading"</button>
        <button type="button" class="ghost small" on.click={@rows.clear()}>
          "Remove the shallows"
        </button>
      </div>
    </fieldset>
  }
}
