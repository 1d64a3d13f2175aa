// What the screens for setting up a plan have in common.
import icons { Icon }
import widgets/dialog
import widgets/toasts
import ../state

// Why a form whose fields all read still can't be saved.
pub data Mistake { message: Text }

// A line of explanation, with the button that adds a row to the table below.
pub view Intro(button: Str, on.add, children: view()) {
  <div class="intro">
    <div class="muted">children()</div>
    <button class="primary small" on.click={on.add()}><Icon name={icons.plus}/>{button}</button>
  </div>
}

// `children` is for any buttons besides Edit and Remove.
pub view RowButtons(name: Str, on.open, on.remove, children: view()) {
  <span class="row-buttons">
    children()
    <button class="ghost icon small" aria-label="Edit {name}" data-tip="Edit" on.click={on.open()}>
      <Icon name={icons.pencil}/>
    </button>
    <button
      class="ghost icon small"
      aria-label="Remove {name}"
      data-tip="Remove"
      on.click={on.remove()}
    >
      <Icon name={icons.trash_2}/>
    </button>
  </span>
}

// The answer is about the plan as it was. If another tab changes that meanwhile, a boat's id or a
// landing's number may have become another's.
pub fn confirm_removal(question: Str, detail: Str) -> Bool {
  asked_of = copy state.plan
  if not await dialog.confirm(question, detail: detail, accept: "Remove", is_destructive: true) {
    return false
  }

  if state.plan == asked_of { return true }
  toasts.show("The plan was changed in another tab, so nothing was removed.", kind: :error)
  false
}

// A stray click outside doesn't close it, since that would lose what has been typed.
pub view FormDialog(title: Str, on.close, children: view()) {
  <dialog.AlertDialog aria-label={title} on.close={on.close()}>
    <h2>{title}</h2>
    children()
  </dialog.AlertDialog>
}

pub view FormButtons(on.cancel) {
  <footer>
    <button type="button" on.click={on.cancel()}>"Cancel"</button>
    <button class="primary">"Save"</button>
  </footer>
}
