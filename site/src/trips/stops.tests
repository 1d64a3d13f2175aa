import random
import test_tabs { BrowserTab, css }
import ../browsing { Means, open_at_width, open_with, saved_plan }
import ../example { september }
import ../rules/plan { Plan }

with test_tabs

const field = "Hours at Cachoeirinha"

// It types in the example's trip 1, and doesn't press Enter.
fn type_stay(entry: Str, means: Means = :finger) -> BrowserTab {
  tab = open_at_width(example.plan(), 390, means: means)
  tab.click("Details of trip 1")
  tab.type(field, entry)
  tab
}

fn press(tab: BrowserTab, target: Str, means: Means) {
  if means == :finger { tab.tap(target) } else { tab.click(target) }
}

fn with_stay(hours: Int) -> Plan {
  var plan = example.plan()
  plan.trips[0].stops[2].stay = hours
  plan
}

test "days in hand are those for a stay that has just been typed, which is its own step of Undo" {
  set_time_limit(120s)
  means = each(Means.finger, Means.pointer)
  tab = type_stay("50", means: means)
  expect tab.texts(css(".in-hand"))
    == ["1 day in hand Tue 19 Sep, 11:00", "2 days in hand Mon 18 Sep, 11:00"]

  press(tab, "1 day in hand Tue 19 Sep, 11:00", means)
  var expected = with_stay(50)
  expected.trips[0].departure = september(19) * 24 + 11
  expect saved_plan(tab) == expected

  press(tab, "Undo", means)
  expect saved_plan(tab) == with_stay(50)
  press(tab, "Undo", means)
  expect saved_plan(tab) == example.plan() and tab.value(field) == "26" and tab.is_disabled("Undo")
}

test "the copy for the crew has a stay that has just been typed" {
  set_time_limit(120s)
  means = each(Means.finger, Means.pointer)
  tab = type_stay("50", means: means)
  press(tab, "Copy for the crew", means)
  expect tab.copied() is some(text) and text.contains("stays 2 days 2 h")
}

test "an entry that isn't a stay changes nothing, though it began as one" {
  set_time_limit(120s)
  tab = type_stay(each("abc", "50x", "5000", "5.5", ""))
  tab.press("tab")
  expect tab.value(field) == "26" and saved_plan(tab) == example.plan() and tab.is_disabled("Undo")
}

// A tap first takes the focus from the field. If that changes nothing, any tap does what it showed.
test "whatever is typed in a trip's fields, the page shows just the same once they're left" {
  set_time_limit(120s)
  id = each(1..=5)
  var rng = random.new(u64(id))
  tab = open_with(example.plan())
  tab.click("Details of trip {id}")
  for row in 1..=tab.count(css(".details input")) {
    input = css(".details li:nth-child({row}) input")
    for ending in ["", ["x", "000", ".5", " "][rng.below(4)]] {
      tab.type(input, "{rng.below(100)}{ending}")
      shown = tab.texts(css("main"))
      tab.press("tab")
      expect tab.texts(css("main")) == shown
    }
  }

  shown = tab.texts(css("main"))
  tab.reload()
  tab.click("Details of trip {id}")
  expect tab.texts(css("main")) == shown
}
