// The frame round the map, with the controls for the moment that it shows.
import icons { Icon }
import ../playback
import ../rules/season { minutes_a_day }
import ../state
import ../words
import ./river_map { RiverMap }

pub view MapPanel() {
  live season = state.plan.season
  live is_light = @season.dawn <= playback.now % minutes_a_day < @season.dusk

  <section class="map-panel" aria-label="Map">
    <div class="scene" class.night={not @is_light}><RiverMap/></div>
    if @season.brings_votes_home() { <p class="votes-waiting">{waiting_votes()}</p> }
    <div class="controls">
      <button class="small" on.click={playback.toggle()}>
        <Icon name={if playback.is_playing { icons.pause } else { icons.play }}/>
        if playback.is_playing { "Pause" } else { "Play" }
      </button>
      <input
        type="range"
        aria-label="Time shown on the map"
        aria-valuetext={words.moment(playback.now)}
        min={@season.start() / 60}
        max={@season.end() / 60 - 1}
        value={playback.now / 60}
        on.input={playback.go_to(value * 60)}
      />
      <span class="now">
        <Icon name={if @is_light { icons.sun } else { icons.moon }}/>
        {words.moment(playback.now)}
      </span>
    </div>
  </section>
}

fn waiting_votes() -> Text {
  close = state.plan.season.polls_close()
  if playback.now < close { return "Votes can be picked up from {words.moment(close)}" }

  if playback.votes_waiting.is_empty() { return "No votes wait to be picked up" }
  "Votes wait at {playback.votes_waiting.size.with_noun("village", "villages")}"
}
