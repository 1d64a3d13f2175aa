// A finger can't rest on something as a pointer does, so a tap shows its tooltip instead.
import browser
import widgets/floating

data Tip { text: Text, x: F64, y: F64 }

var shown: Tip? = none

// This hears every click on the page. A button is left to do its own job.
pub fn show(event: PointerEvent) {
  if not (event.touch or event.pen) { return }
  tapped = browser.event_of(event.handle)?.target?.as<Element>() else return
  text = tapped.closest("[data-tip]:not(button)")?.get_attribute("data-tip") else return
  @shown = Tip { text, x: event.client_x, y: event.client_y }
}

pub view TappedTip() {
  task hide_at_next_press {
    run while @shown is not none

    await Window.wait_for_press_outside("#tapped-tip")
    @shown = none
  }

  if @shown is some(tip) {
    <floating.Panel
      id="tapped-tip"
      anchor={:point(tip.x, tip.y)}
      placement={floating.Placement { side: :top, align: :center, gap: 18 }}
    >
      <div role="tooltip">{tip.text}</div>
    </floating.Panel>
  }
}
