// A finger can't rest on something as a pointer does, so a tap shows its tooltip instead.
import widgets/floating

data Tip { text: Text, x: F64, y: F64 }

var shown: Tip? = none

// This is for the `on.click` of an element that has `text` as its `data-tip`.
pub fn show(event: PointerEvent, text: Str) {
  if event.touch or event.pen { @shown = Tip { text, x: event.client_x, y: event.client_y } }
}

pub view TappedTip() {
  task hide_at_next_press {
    run while @shown is not none

    await Window.wait_for_press_outside("#tapped-tip")
    @shown = none
  }

  if @shown is some(tip) {
    <floating.Panel
      id="tapped-tip"
      anchor={:point(tip.x, tip.y)}
      placement={floating.Placement { side: :top, align: :center, gap: 18 }}
    >
      <div role="tooltip">{tip.text}</div>
    </floating.Panel>
  }
}
