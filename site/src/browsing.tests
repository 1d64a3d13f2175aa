// Helpers for the page's tests.
import json
import test_tabs { BrowserTab, css, open_blank_tab, wait }
import ./rules/plan { Plan }

// Opens the page with this text where its plan is saved, whether or not that can be read.
pub fn open_with_text(text: Str) -> BrowserTab {
  tab = open_blank_tab()
  tab.store(:local, "plan", text)
  tab.visit("/")
  tab
}

// Opens the page with a plan already saved. The fixtures' day 0 is Thursday 1 January.
pub fn open_with(plan: Plan) -> BrowserTab { open_with_text(json.encode(plan)) }

// The same, on a screen of this width, which is a touch screen for a finger.
pub fn open_at_width(plan: Plan, width: Int, means: Means = :pointer) -> BrowserTab {
  tab = open_blank_tab()
  if means == :finger { tab.add_touch_screen() }
  tab.resize(width, 1400)
  tab.store(:local, "plan", json.encode(plan))
  tab.visit("/")
  tab
}

pub fn open_trip(plan: Plan, id: Int) -> BrowserTab {
  tab = open_with(plan)
  tab.click("Details of trip {id}")
  tab
}

pub fn open_section(plan: Plan, title: Str) -> BrowserTab {
  tab = open_with(plan)
  tab.click(title)
  tab
}

pub type Means = pointer | finger | keys

// The tooltip that comes up for the target.
pub fn ask_about(tab: BrowserTab, target: Str, means: Means) -> List<Text> {
  match means {
    :pointer => tab.hover(target)
    :finger => tab.tap(target)
    :keys => {
      tab.press_in(target, "shift+tab")
      tab.press("tab")
    }
  }

  wait(1s)
  tab.texts(css("[role=tooltip]"))
}

pub fn saved_plan(tab: BrowserTab) -> Plan {
  json.try_decode<Plan>(tab.stored(:local, "plan") else "") else panic("the plan wasn't saved")
}

pub fn pick(tab: BrowserTab, menu: Str, choice: Str) {
  tab.click(menu)
  tab.click(css("[role=option], [role=menuitem]", text: choice))
}

// When the trip leaves, when it's home, and its latest.
pub fn times(tab: BrowserTab, id: Int) -> List<Text> { tab.texts(css("#trip-{id} .row-head dd")) }

pub fn headline(tab: BrowserTab) -> Text { tab.texts(css(".verdict h2")).join("") }

pub fn votes_back(tab: BrowserTab) -> Text { tab.texts(css(".votes-back")).join("") }

pub fn problem_titles(tab: BrowserTab) -> List<Text> { tab.texts(css(".problems strong")) }

// Each of the names has to be clear of the rest, and of the `others`.
pub fn expect_apart(tab: BrowserTab, names: Str, others: Str) {
  boxes = tab.bounding_boxes(css(names))
  obstacles = tab.bounding_boxes(css(others))
  for i, box in boxes {
    expect (boxes[..i] + obstacles).filter(other => other.overlaps(box)) == []
  }
}
