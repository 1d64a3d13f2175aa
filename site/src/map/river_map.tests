import test_tabs { css }
import ../browsing { open_with }
import ../rules/fixtures { at, plan_of, trip }

with test_tabs

test "the map names every landing, and marks what becomes of each village" {
  tab = open_with(plan_of([trip(1, at(0, 6), [2]), trip(2, at(4, 6), [3], boat: 2)]))
  expect tab.texts(css(".landing")) == ["Fork", "Left", "Right", "Far"]
  expect ["in-time", "late", "missing"].flat_map(
    fate => tab.texts(css(".landing[data-fate={fate}]"))
  ) == ["Left", "Right", "Far"]
}
