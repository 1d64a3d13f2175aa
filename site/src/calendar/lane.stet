// A strip as wide as the calendar, with its nights and its voting day shaded, and a line at the
// end of the day that votes are due.
import ../playback
import ../state
import ./scale

pub view Lane(children: view(), ...div) {
  live season = state.plan.season

  <div class="lane" style.background-size="{scale.day_width(@season)}% 100%" ...>
    <div
      class="voting-day"
      style.left="{scale.x_of_day(@season, @season.voting_day)}%"
      style.width="{scale.day_width(@season)}%"
    ></div>
    if @season.due_day is some(due) {
      <div class="deadline" style.left="{scale.x_of_day(@season, due + 1)}%"></div>
    }
    <Now/>
    children()
  </div>
}

// The moment that the map shows.
view Now() {
  <div class="now" style.left="{playback.position}%"></div>
}
