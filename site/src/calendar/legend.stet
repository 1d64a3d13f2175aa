// Says what the calendar's marks mean, and which of them can be dragged.
import icons { Icon }
import ../state

pub view Legend() {
  <ul class="legend" aria-label="Key to the calendar">
    <li><span class="departure"><Icon name={icons.ship}/></span><b>"Drag a departure"</b></li>
    <li><span class="stopover"></span><b>"or a stopover"</b></li>
    <li><span class="waiting"></span>"Tied up"</li>
    <li><span class="working"></span>"Departures that work"</li>
    <li><span class="sand"></span>"Too shallow"</li>
    <li><span class="sand elsewhere"></span>"Boat is on another branch"</li>
    <li><span class="sand dots"></span>"A dot for each boat that can't cross"</li>
    if state.plan.season.brings_votes_home() {
      <li><span class="delivery"></span>"Delivery"</li>
      <li><span class="polls"></span>"Waits for the polls"</li>
      <li><span class="pickup"></span>"Pickup"</li>
      <li><span class="hand-in"><Icon name={icons.vote}/></span>"Hand-in"</li>
      <li><span class="deadline"></span>"Votes are due"</li>
    }
  </ul>
}
