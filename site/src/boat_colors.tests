import test_tabs { css }
import ./browsing { open_with }
import ./rules/fixtures { at, launch, plan_of, trip }
import ./rules/legs { Boat }

const style_sheet: [u8] = embed "../style.css"

// What the style sheet has for each value of `data-boat`.
fn colors() -> Map<Text, Text> {
  text = style_sheet.utf8() else panic("the style sheet isn't text")
  rules = text.lines().filter_map(line => line.strip_prefix(`[data-boat="`))
  Map.of(rules, rule => (Text(rule.cut('"').0), Text(rule.cut('{').1 else "")))
}

test "the style sheet has just the colors that a boat can be given" {
  expect colors().keys() == List.filled_by(color_count, number => "{number}")
}

test "the first six boats each have a color of their own, and the seventh has the first's"
    with test_tabs {
  var plan = plan_of([])
  plan.boats = List.filled_by(7, index => Boat { ..launch, id: index + 1 })
  plan.trips = plan.boats.map(boat => trip(boat.id, at(1, 6), [], boat: boat.id))
  tab = open_with(plan)
  shown = plan.trips.map(it => {
    number = tab.attribute(css("#trip-{it.id}"), "data-boat") else panic("it has no color")
    colors().get(number) else panic("the style sheet has no color {number}")
  })

  expect Set.of(shown[..6]).size == 6 and shown[6] == shown[0]
}
