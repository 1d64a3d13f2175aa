// Warns of saved plans that can't be read, and offers the text of each until it's dismissed.
import browser
import json
import storage
import ./rules/plan { Plan }
import ./state

// Such a text is in the plan's own place until the next save, when the slot moves it to a key that
// begins "plan.unread".
fn unread_keys() -> List<Text> {
  Storage.keys(:local).filter(key => {
    key.starts_with("{state.plan_key}.unread") or key == state.plan_key and is_unreadable(key)
  })
}

fn is_unreadable(key: Str) -> Bool {
  Storage.get(:local, key) is some(text) and json.try_decode<Plan>(text) is none
}

fn unread_texts() -> Set<Text> {
  Set.of(unread_keys().filter_map(key => Storage.get(:local, key)))
}

pub view UnreadPlans() {
  var texts = unread_texts()

  live other_tabs = storage.watch(state.plan_key, on.outside_change: look_again())

  fn look_again() { @texts = unread_texts() }

  fn dismiss(text: Str) {
    for key in unread_keys() {
      if Storage.get(:local, key) == text { _ = Storage.set(:local, key, none) }
    }

    look_again()
  }

  for index, text in @texts key text {
    <div class="alert danger unread" role="alert">
      <p>
        if index == 0 and state.is_unreadable {
          "The plan that was saved in this browser can't be read, so this is the example."
        } else {
          "A plan that was saved in this browser couldn't be read, and was set aside."
        }
      </p>
      <p>"To keep it, download it before you dismiss this."</p>
      <div class="row">
        <button class="small" on.click={Files.download(File([text], "ballot-boats-unread.json"))}>
          "Download its text"
        </button>
        <button class="ghost small" on.click={dismiss(text)}>"Dismiss"</button>
      </div>
    </div>
  }
}
