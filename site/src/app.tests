import test_tabs { css, open_tab }
import ./focus

with test_tabs

test "every tab fits a phone" {
  set_time_limit(120s)
  tab = open_tab("/")
  tab.resize(360, 740)
  tab.click("Details of trip 1")
  expect tab.bounding_box(css(".scene")).height > 150.0
  for section in focus.Section.all {
    tab.click(section.title)
    expect not tab.overflows_horizontally(css("html"))
  }
}

test "a row's buttons don't overlap on a phone" {
  tab = open_tab("/")
  tab.resize(360, 740)
  tab.click("River")
  expect not tab.bounding_box("Edit Boca do Arumã")
    .overlaps(tab.bounding_box("Remove Boca do Arumã"))
}
