// Helpers for the page's tests.
import json
import test_tabs { BrowserTab, css, open_blank_tab }
import ./rules/plan { Plan }

// Opens the page with a plan already saved. The fixtures' day 0 is Thursday 1 January.
pub fn open_with(plan: Plan) -> BrowserTab {
  tab = open_blank_tab()
  tab.store(:local, "plan", json.encode(plan))
  tab.visit("/")
  tab
}

pub fn saved_plan(tab: BrowserTab) -> Plan {
  json.try_decode<Plan>(tab.stored(:local, "plan") else "") else panic("the plan wasn't saved")
}

pub fn pick(tab: BrowserTab, menu: Str, choice: Str) {
  tab.click(menu)
  tab.click(css("[role=option], [role=menuitem]", text: choice))
}

pub fn headline(tab: BrowserTab) -> Text { tab.texts(css(".verdict h2")).join("") }

pub fn problem_titles(tab: BrowserTab) -> List<Text> { tab.texts(css(".problems strong")) }
