// The page's title, and the buttons that act on the whole plan.
import icons { Icon }
import uploads
import widgets/menus
import ./files
import ./state

pub view Masthead() {
  <header class="masthead">
    <Icon name={icons.ship}/>
    <h1>"Ballot Boats Upriver"</h1>
    <p class="wide-only">"Reach every village before the vote, and get every boat home."</p>
    <div class="buttons">
      <button
        class="ghost icon"
        aria-label="Undo"
        data-tip="Undo"
        disabled={not state.can_undo}
        on.click={state.go_back()}
      >
        <Icon name={icons.undo_2}/>
      </button>
      <button
        class="ghost icon"
        aria-label="Redo"
        data-tip="Redo"
        disabled={not state.can_redo}
        on.click={state.go_forward()}
      >
        <Icon name={icons.redo_2}/>
      </button>
      <FileButtons/>
    </div>
  </header>
}

view FileButtons() {
  <menus.Menu class="ghost" aria-label="New">
    view label() {
      <Icon name={icons.file_plus}/> <span class="wide-only">"New"</span>
    }
    <menus.MenuItem on.click={files.start_empty()}>"Empty plan"</menus.MenuItem>
    <menus.MenuItem on.click={files.start_example()}>"The example"</menus.MenuItem>
  </menus.Menu>
  <uploads.FileButton
    class="ghost"
    aria-label="Open"
    accept=".json"
    multiple={false}
    on.files={for file in value { files.open(file) }}
  >
    <Icon name={icons.folder_open}/>
    <span class="wide-only">"Open"</span>
  </uploads.FileButton>
  <button class="ghost" aria-label="Download" on.click={files.download()}>
    <Icon name={icons.download}/>
    <span class="wide-only">"Download"</span>
  </button>
}
