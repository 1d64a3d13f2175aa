// The page's title, and the buttons that act on the whole plan.
import icons { Icon }
import ./state

pub view Masthead() {
  <header class="masthead">
    <Icon name={icons.ship}/>
    <h1>"Ballot Boats Upriver"</h1>
    <p class="wide-only">"Reach every village before the vote, and get every boat home."</p>
    <div class="buttons">
      <button
        class="ghost icon"
        aria-label="Undo"
        data-tip="Undo"
        disabled={not state.can_undo}
        on.click={state.go_back()}
      >
        <Icon name={icons.undo_2}/>
      </button>
      <button
        class="ghost icon"
        aria-label="Redo"
        data-tip="Redo"
        disabled={not state.can_redo}
        on.click={state.go_forward()}
      >
        <Icon name={icons.redo_2}/>
      </button>
    </div>
  </header>
}
