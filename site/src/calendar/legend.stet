// Says what the calendar's marks mean, and which of them can be dragged.
import icons { Icon }

pub view Legend() {
  <ul class="legend" aria-label="Key to the calendar">
    <li><span class="departure"><Icon name={icons.ship}/></span><b>"Drag a departure"</b></li>
    <li><span class="stopover"></span><b>"or a stopover"</b></li>
    <li><span class="waiting"></span>"Tied up"</li>
    <li><span class="working"></span>"Departures that work"</li>
    <li><span class="sand"></span>"Too shallow"</li>
    <li><span class="sand elsewhere"></span>"Boat is on another branch"</li>
  </ul>
}
