// A calendar of river journeys, for a team that takes voting equipment to villages.
import icons { Icon }
import widgets/tooltips
import ./calendar/calendar { Calendar }
import ./verdict { Verdict }

view Page() {
  <div class="app">
    <header class="masthead">
      <Icon name={icons.ship}/>
      <h1>"Ballot Boats Upriver"</h1>
      <p class="wide-only">"Reach every village before the vote, and get every boat home."</p>
    </header>
    <main>
      <div class="overview"><Verdict/></div>
      <Calendar/>
    </main>
    <tooltips.Tooltips/>
  </div>
}
