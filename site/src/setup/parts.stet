// What the screens for setting up a plan have in common.
import icons { Icon }
import widgets/dialog

// Why a form whose fields all read still can't be saved.
pub data Mistake { message: Text }

// A line of explanation, with the button that adds a row to the table below.
pub view Intro(button: Str, on.add, children: view()) {
  <div class="intro">
    <div class="muted">children()</div>
    <button class="primary small" on.click={on.add()}><Icon name={icons.plus}/>{button}</button>
  </div>
}

// `children` is for any buttons besides Edit and Remove.
pub view RowButtons(name: Str, on.open, on.remove, children: view()) {
  <span class="row-buttons">
    children()
    <button class="ghost icon small" aria-label="Edit {name}" data-tip="Edit" on.click={on.open()}>
      <Icon name={icons.pencil}/>
    </button>
    <button
      class="ghost icon small"
      aria-label="Remove {name}"
      data-tip="Remove"
      on.click={on.remove()}
    >
      <Icon name={icons.trash_2}/>
    </button>
  </span>
}

// A stray click outside doesn't close it, since that would lose what has been typed.
pub view FormDialog(title: Str, on.close, children: view()) {
  <dialog.AlertDialog aria-label={title} on.close={on.close()}>
    <h2>{title}</h2>
    children()
  </dialog.AlertDialog>
}

pub view FormButtons(on.cancel) {
  <footer>
    <button type="button" on.click={on.cancel()}>"Cancel"</button>
    <button class="primary">"Save"</button>
  </footer>
}
