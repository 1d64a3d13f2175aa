// Shows a trip's logbook, a day at a time.
import browser
import icons { Icon }
import widgets/toasts
import ../rules/outings { Outing }
import ../state
import ../words
import ./logbook

pub view Itinerary(outing: Outing) {
  live days = logbook.by_day(logbook.of(state.plan, outing, state.collections))

  <div class="itinerary stack">
    <header>
      <h4>"Day by day"</h4>
      <button
        class="ghost small"
        disabled={@days.is_empty()}
        on.click={copy_for_crew(logbook.as_text(state.plan, outing, state.collections))}
      >
        <Icon name={icons.clipboard}/>
        "Copy for the crew"
      </button>
    </header>
    if @days.is_empty() {
      <p class="muted">"Add a stop, and the journey appears here."</p>
    }
    <dl>
      for day, entries in @days {
        <div>
          <dt>{words.day_name(day)}</dt>
          for i, entry in entries key i {
            <dd class={entry.kind.name}>
              if not entry.time.is_empty() { <span class="time">"{entry.time} "</span> }
              {entry.text}
              if not entry.note.is_empty() { <small>" · {entry.note}"</small> }
            </dd>
          }
        </div>
      }
    </dl>
  </div>
}

action copy_for_crew(text: Text) {
  skip if running

  if await Clipboard.write(text) {
    toasts.show("The itinerary was copied.", kind: :success)
  } else {
    toasts.show("This browser wouldn't copy it.", kind: :error)
  }
}
