// A calendar of river journeys, for a team that takes voting equipment to villages.
import widgets/dialog
import widgets/shortcuts { Command }
import widgets/toasts
import widgets/tooltips
import ./map/panel { MapPanel }
import ./masthead { Masthead }
import ./state
import ./tapped_tip { TappedTip }
import ./unread { UnreadPlans }
import ./verdict { Verdict }
import ./workspace { Workspace }

type Shortcut = undo | redo

const commands: List<Command<Shortcut>> = [
  Command { id: :undo, label: "Undo", keys: "mod+z" },
  Command { id: :redo, label: "Redo", keys: "mod+shift+z" },
]

view Page() {
  var listener = shortcuts.Listener()

  fn press(event: KeyEvent) {
    shortcut = @listener.press(event, commands) else return
    match shortcut {
      :undo => state.go_back()
      :redo => state.go_forward()
    }
  }

  <div class="app" role="presentation" on.keydown={press(event)} on.click={tapped_tip.show(event)}>
    <Masthead/>
    <UnreadPlans/>
    <main>
      <div class="overview"><MapPanel/><Verdict/></div>
      <Workspace/>
    </main>
    <dialog.ConfirmDialog/>
    <toasts.ToastList/>
    // A tooltip would take the Escape that's meant to drop a drag.
    if not state.is_dragging { <tooltips.Tooltips/> }
    <TappedTip/>
  </div>
}
