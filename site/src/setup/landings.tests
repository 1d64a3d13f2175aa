import test_tabs { BrowserTab, css, open_tab }
import text_search
import ../browsing { headline, open_at_width, open_section, problem_titles, saved_plan }
import ../example
import ../rules/fixtures { at, plan_of, trip }
import ../rules/still_river { stopover_plan }

with test_tabs

const to_left = plan_of([trip(1, at(2, 6), [2])])

fn last_row(tab: BrowserTab) -> List<Text> {
  cells = tab.texts(css("tbody td:not(:last-child)"))
  cells[cells.size - 7..]
}

fn depths(tab: BrowserTab) -> List<Text> {
  tab.click("Calendar")
  tab.texts(css(".depth"))
}

test "a village is added with shallows on the way" {
  tab = open_section(to_left, "River")
  tab.click("Add landing")
  tab.type("Name", "Boa Vista")
  tab.type("Voters, if it's a village", "75")
  tab.type("Reached from", "Right")
  tab.type("From there it lies", "downstream")
  tab.type("Distance by river, km", "31")
  tab.type("Current, km/h", "1.5")
  tab.click("Add shallows on the way")
  tab.type("Name of the shallows", "Pedral")
  tab.type("Depth of reading 1, cm", "90")

  // The second reading is still blank.
  tab.click("Save")
  expect tab.is_disabled("Undo")

  tab.type("Depth of reading 2, cm", "65")
  tab.click("Save")
  expect last_row(tab) == ["Boa Vista", "75", "Right", "Downstream", "31", "1.5", "Pedral"]
  expect headline(tab) == "1 of 4 villages reached in time"
  expect depths(tab)[8..] == ["90", "85", "80", "75", "70", "65", "60", "55"]
}

test "a form that's saved untouched changes nothing" {
  tab = open_section(to_left, "River")
  for name in ["Fork", "Left"] {
    tab.click("Edit {name}")
    tab.click("Save")
  }

  expect tab.count(css("dialog")) == 0 and tab.is_disabled("Undo")
}

test "readings can be entered in any order, but not two for one day" {
  tab = open_section(to_left, "River")
  tab.click("Edit Left")
  tab.click("Add a reading")
  tab.type("Date of reading 3", "1970-01-06")
  tab.type("Depth of reading 3, cm", "20")
  tab.click("Save")
  expect tab.is_visible("Two readings are for the same day.")

  tab.type("Date of reading 3", "1970-01-03")
  tab.click("Remove reading 1")
  tab.click("Save")
  expect depths(tab) == ["20", "20", "20", "30", "40", "50", "50", "50"]
  expect problem_titles(tab).has("Launch is stopped at Fork")
}

test "shallows can be removed" {
  tab = open_section(to_left, "River")
  tab.click("Edit Left")
  tab.click("Remove the shallows")
  tab.click("Save")
  expect depths(tab).is_empty()
}

test "two landings can't share a name" {
  tab = open_section(to_left, "River")
  tab.click("Edit Far")
  tab.type("Name", "fórk ")
  tab.click("Save")
  expect tab.is_visible("Another landing has that name.")
}

test "a landing is split off, and another is removed with what lies beyond it" {
  tab = open_section(to_left, "River")
  tab.click("Add a landing halfway to Right")
  tab.click("Remove Left")
  expect tab.is_visible("What lies beyond it goes too: Far.")
  tab.click("Remove")
  expect tab.texts(css(".landing")) == ["Fork", "Halfway to Right", "Right"]
  expect last_row(tab) == ["Right", "30", "Halfway to Right", "Upstream", "40", "2.0", ""]
}

test "a reach of 1 km can't be split, unnamed shallows get a name, and a landing takes its stops" {
  tab = open_section(stopover_plan(), "River")
  tab.click("Edit Perto")
  tab.type("Distance by river, km", "1")
  tab.click("Add shallows on the way")
  for reading in [1, 2] { tab.type("Depth of reading {reading}, cm", "90") }
  tab.click("Save")
  expect tab.texts(css("tbody td:not(:last-child)"))[..7]
    == ["Perto", "100", "Base", "Upstream", "1", "0.0", "The shallows"]
  expect tab.is_disabled("Add a landing halfway to Perto")

  tab.click("Remove Perto")
  expect tab.is_visible("Any stop there goes too.")
  tab.click("Remove")
  tab.click("Calendar")
  expect tab.texts(css(".trip .row-head p")) == ["No stops yet", "No stops yet"]
}

test "the base is renamed, but not to nothing" {
  tab = open_section(to_left, "River")
  for typed in ["Tefé", " "] {
    tab.type("Boats start from", typed)
    tab.press("tab")
    expect tab.texts(css(".river-map .base")) == ["Tefé"]
  }
}

test "a tap lands straight after the base's name is typed, which is one step of Undo" {
  set_time_limit(120s)
  name = "Porto de Nossa Senhora da Aurora do Norte"
  tab = open_at_width(example.plan(), 390, means: :finger)
  tab.click("River")
  tab.type("Boats start from", name)
  tab.tap("Edit São Raimundo")
  expect tab.value("Name") == "São Raimundo" and saved_plan(tab).river.base_name == name

  tab.tap("Cancel")
  tab.tap("Undo")
  expect tab.value("Boats start from") == "Porto Aurora" and tab.is_disabled("Undo")
}

test "whatever is typed for the base's name, the page shows just the same once it's left" {
  (entry, name) = each(("Left bank ", "Left bank"), ("left", "Base"), (" ", "Base"), ("", "Base"))
  tab = open_section(to_left, "River")
  tab.type("Boats start from", entry)
  expect tab.value("Boats start from") == entry
  shown = tab.texts(css("main"))
  tab.press("tab")
  expect tab.texts(css("main")) == shown
  expect tab.value("Boats start from") == name and saved_plan(tab).river.base_name == name
}

test "renaming the base can't lock a landing's forecast" {
  tab = open_section(to_left, "River")
  tab.type("Boats start from", "Left")
  tab.press("tab")
  expect tab.is_visible("Another landing has that name.")
    and tab.value("Boats start from") == "Base"
  tab.click("Edit Left")
  tab.type("Depth of reading 1, cm", "50")
  tab.click("Save")
  expect tab.texts(css("dialog .alert")) == []
  expect depths(tab)[0] == "50"
}

test "a landing that was saved with another's name can still be edited" {
  var plan = plan_of([])
  plan.river.base_name = "Left"
  tab = open_section(plan, "River")
  tab.click("Edit Left")
  tab.type("Depth of reading 1, cm", "50")
  tab.click("Save")
  expect depths(tab)[0] == "50"
}

type Naming = base(Text) | landing(Text) | halfway_to_fork

fn give_name(tab: BrowserTab, naming: Naming) {
  match naming {
    :base(name) => tab.type("Boats start from", name)
    :landing(name) => {
      tab.click("Edit Far")
      tab.type("Name", name)
    }
    :halfway_to_fork => return tab.click("Add a landing halfway to Fork")
  }

  tab.press("enter")
  if tab.is_visible("Cancel") { tab.click("Cancel") }
}

test "whichever way two places are named, their names differ by more than case and accents" {
  set_time_limit(2m)
  (first, second): (Naming, Naming) = each(
    (:base("halfway to fork"), :halfway_to_fork),
    (:landing("HALFWAY TO FÓRK"), :halfway_to_fork),
    (:halfway_to_fork, :base("Halfway to Fork")),
    (:landing("Tefé"), :base(" tefe")),
    (:base("Tefé"), :landing("tefe ")),
  )
  tab = open_section(to_left, "River")
  give_name(tab, first)
  expect not tab.is_disabled("Undo")
  give_name(tab, second)

  river = saved_plan(tab).river
  names = List.filled_by(river.landings.size + 1, place => text_search.fold(river.name(place)))
  expect Set.of(names).size == names.size
}

test "a form doesn't save over another landing when a second tab renumbers them" {
  first = open_section(to_left, "River")
  first.click("Edit Right")
  second = open_tab("/")
  second.click("River")
  second.click("Add a landing halfway to Fork")
  first.click("Save")
  expect first.is_visible("The river was changed in another tab. Cancel, and open this again.")
  expect second.texts(css(".landing")) == ["Halfway to Fork", "Fork", "Left", "Right", "Far"]
}
