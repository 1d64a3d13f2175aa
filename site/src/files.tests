import json
import random
import test_tabs { BrowserTab, css, open_tab }
import ./browsing { headline, open_with, open_with_text, problem_titles, saved_plan }
import ./rules/fixtures { at, plan_of, trip }

with test_tabs

fn choose(tab: BrowserTab, contents: [u8]) {
  tab.add_file("plan.json", "application/json", contents)
  tab.type(css("input[type=file]"), "plan.json")
}

test "a plan that's downloaded opens in another browser" {
  plan = plan_of([trip(1, at(0, 6), [2, 4])])
  tab = open_with(plan)
  tab.click("Download")

  other = open_tab("/", browser: "other")
  choose(other, tab.downloads()[0].body)
  other.click("Replace the plan")
  expect headline(other) == "2 of 3 villages reached in time"
  expect other.stored(:local, "plan") == json.encode(plan)
}

test "a file that isn't a plan changes nothing" {
  tab = open_tab("/")
  choose(tab, json.encode(plan_of([trip(1, 0, [2])])).replace(`"boat":1`, `"boat":9`))
  expect tab.is_visible("That file isn't a plan from this page, or it's damaged.")
  expect tab.is_disabled("Undo")
}

test "a trip and a boat can be added to a file that has the highest possible numbers" {
  highest = 9223372036854775807
  var plan = plan_of([trip(highest, at(0, 6), [2])])
  plan.boats[1].id = highest
  tab = open_tab("/")
  choose(tab, json.encode(plan))
  tab.click("Replace the plan")
  tab.click("Add trip")
  expect saved_plan(tab).trips.map(it => (it.id, it.boat)) == [(highest, 1), (1, highest)]

  tab.click("Boats")
  tab.click("Add boat")
  tab.type("Name", "Canoe")
  tab.type("Speed in still water, km/h", "6")
  tab.type("Draft when loaded, cm", "20")
  tab.click("Save")
  expect saved_plan(tab).boats.map(boat => boat.id) == [1, highest, 2]
  tab.reload()
  expect headline(tab) == "1 of 3 villages reached in time"
}

test "an empty plan says what to do on each tab, and the example can be had back" {
  tab = open_tab("/")
  tab.click("New")
  tab.click("Empty plan")
  tab.click("Replace the plan")
  expect headline(tab) == "No villages yet" and tab.is_visible("Add landing")
  for (section, hint) in [
    ("Calendar", "Add a boat under Boats, and then plan its first trip here."),
    ("Deliveries", "There are no villages yet. Add them under River."),
    ("Boats", "There are no boats yet."),
  ] {
    tab.click(section)
    expect tab.is_visible(hint)
  }

  for (answer, expected) in [
    ("Cancel", "No villages yet"),
    ("Replace the plan", "7 of 9 villages reached in time"),
  ] {
    tab.click("New")
    tab.click("The example")
    tab.click(answer)
    expect headline(tab) == expected
  }
}

test "a saved plan that can't be read is reported, and isn't passed off as the example" {
  tab = open_with_text("\{broken")
  expect tab.is_visible(
    "The plan that was saved in this browser can't be read, so this is the example."
  )
}

const warning = ".alert.unread"

test "a saved plan that can't be read is offered as a file, until that's dismissed" {
  tab = open_with_text(`{"season": 7`)
  expect headline(tab) == "7 of 9 villages reached in time"
  tab.click("Add trip")
  tab.reload()
  expect tab.count(css(warning)) == 1
  tab.click("Download its text")
  expect tab.downloads()[0].body.utf8() == `{"season": 7`

  tab.click("Dismiss")
  tab.reload()
  expect tab.count(css(warning)) == 0 and tab.is_visible("Details of trip 6")
}

fn offered_texts(tab: BrowserTab) -> List<Text> {
  for nth in 1..=tab.count(css(warning)) {
    tab.click(css(".unread:nth-child({nth} of .unread) button", text: "Download its text"))
  }

  tab.downloads()
    .reversed()[..tab.count(css(warning))]
    .map(file => Text(file.body.utf8() else "not text"))
    .sorted()
}

test "every text that couldn't be read stays on offer in every tab, just until it's dismissed" {
  set_time_limit(120s)
  var rng = random.new(u64(each(0..4)))
  var texts: List<Text> = ["", " Aiucá\r\n\n", "\{}", "null"]
  rng.shuffle(edit texts)
  var expected: List<Text> = [texts.remove(0)]
  tabs = [open_with_text(expected[0]), open_tab("/")]
  for _ in 0..7 {
    tab = tabs[rng.below(2)]
    match rng.below(5) {
      0 => tab.reload()
      1 if expected.size == 1 => {
        tab.click("Dismiss")
        expected.clear()
      }
      // Another version of the page saves, over a plan that this one can read.
      2 if not texts.is_empty() => {
        tab.click("Add trip")
        text = texts.remove(0)
        tab.store(:local, "plan", text)
        expected = (expected + [text]).sorted()
      }
      else => tab.click("Add trip")
    }

    for one in tabs { expect offered_texts(one) == expected }
  }
}

test "a warning that's dismissed before any edit doesn't come back, and leaves the others" {
  tab = open_with_text("older")
  tab.click("Add trip")
  tab.store(:local, "plan", "newer")
  tab.click(css(".unread:nth-child(1 of .unread) button", text: "Dismiss"))
  tab.reload()
  tab.click("Add trip")
  expect offered_texts(tab) == ["older"]
}

test "a plan with equipment on a trip that doesn't exist is refused, and its text is kept" {
  damaged = json.encode(plan_of([trip(1, 0, [2])])).replace(`[[2,1]]`, `[[2,9]]`)
  tab = open_with_text(damaged)
  expect tab.is_visible(
    "The plan that was saved in this browser can't be read, so this is the example."
  )

  choose(tab, damaged)
  expect tab.is_visible("That file isn't a plan from this page, or it's damaged.")
  tab.click("Add trip")
  expect tab.stored(:local, "plan.unread") == damaged
}

test "a plan from before carriers were checked is kept, and what can't be delivered is missing" {
  saved = """
    \{"season":\{"first_day":0,"voting_day":5,"last_day":7,"dawn":360,"dusk":1080,"margin":20},
    "river":\{"base_name":"Base","landings":[
    \{"name":"Near","voters":9,"reach":\{"from":0,"lies":"upstream","distance":8,"current":2.0}},
    \{"name":"Far","voters":4,"reach":\{"from":1,"lies":"upstream","distance":8,"current":2.0}}]},
    "boats":[\{"id":1,"name":"Launch","speed":10.0,"draft":50}],
    "trips":[\{"id":1,"boat":1,"departure":6,"stops":[\{"place":1,"stay":1}]}],
    "carriers":[[1,1],[2,9]]}
    """
  tab = open_with_text(saved)
  expect headline(tab) == "1 of 2 villages reached in time"
  expect tab.texts(css(".problems small")) == ["No trip carries it."]
}

// The example, as the page downloaded it before it could bring the votes home.
const older_example = """
  \{"stet_version":2,"season":\{"first_day":21445,"voting_day":21458,"last_day":21462,"dawn":360,
  "dusk":1080,"margin":20},"river":\{"base_name":"Porto Aurora",
  "landings":[\{"name":"Boca do Arumã","reach":\{"from":0,"lies":"upstream","distance":58,
  "current":3.0}},\{"name":"São Raimundo","voters":310,"reach":\{"from":1,"lies":"upstream",
  "distance":64,"current":3.0}},\{"name":"Três Bocas","reach":\{"from":2,"lies":"upstream",
  "distance":52,"current":3.5}},\{"name":"Santa Luzia","voters":245,"reach":\{"from":3,
  "lies":"upstream","distance":60,"current":3.5,"shallows":\{"name":"Praia do Boto",
  "readings":[\{"day":21445,"depth":155},\{"day":21458,"depth":77}]}}},\{"name":"Cachoeirinha",
  "voters":128,"reach":\{"from":4,"lies":"upstream","distance":55,"current":4.0}},
  \{"name":"Nova Esperança","voters":186,"reach":\{"from":3,"lies":"upstream","distance":48,
  "current":2.5}},\{"name":"Seringal Velho","voters":74,"reach":\{"from":6,"lies":"upstream",
  "distance":57,"current":2.5,"shallows":\{"name":"Pedral da Onça","readings":[\{"day":21445,
  "depth":118},\{"day":21452,"depth":76},\{"day":21459,"depth":48}]}}},\{"name":"Vila Tucumã",
  "voters":402,"reach":\{"from":1,"lies":"upstream","distance":46,"current":2.0}},
  \{"name":"Remanso","reach":\{"from":8,"lies":"upstream","distance":62,"current":2.0,
  "shallows":\{"name":"Baixio das Garças","readings":[\{"day":21445,"depth":70},\{"day":21450,
  "depth":40},\{"day":21454,"depth":82},\{"day":21462,"depth":58}]}}},\{"name":"Bom Jesus",
  "voters":163,"reach":\{"from":9,"lies":"upstream","distance":58,"current":2.5}},
  \{"name":"Lago Verde","voters":221,"reach":\{"from":0,"lies":"downstream","distance":70,
  "current":3.0}},\{"name":"Ponta Alegre","voters":97,"reach":\{"from":11,"lies":"downstream",
  "distance":54,"current":3.0}}]},"boats":[\{"id":1,"name":"Dona Flor","speed":12.0,"draft":80},
  \{"id":2,"name":"Andorinha","speed":14.0,"draft":55},\{"id":3,"name":"Piaba","speed":10.0,
  "draft":30}],"trips":[\{"id":1,"boat":1,"departure":514806,"stops":[\{"place":2,"stay":3},
  \{"place":4,"stay":22},\{"place":5,"stay":26}]},\{"id":2,"boat":2,"departure":514711,
  "stops":[\{"place":6,"stay":4},\{"place":7,"stay":20}]},\{"id":3,"boat":3,"departure":514950,
  "stops":[\{"place":8,"stay":3},\{"place":10,"stay":24}]},\{"id":4,"boat":2,"departure":514904,
  "stops":[\{"place":11,"stay":24}]}],"carriers":[[2,1],[4,1],[5,1],[6,2],[7,2],[8,3],[10,3],[11,
  4]]}
  """

fn open_older(is_file: Bool) -> BrowserTab {
  tab = open_with(plan_of([]))
  if is_file {
    choose(tab, older_example)
    tab.click("Replace the plan")
  } else {
    tab.store(:local, "plan", older_example)
    tab.reload()
  }

  tab
}

test "an older plan doesn't bring the votes home, and has the answers that it had" {
  set_time_limit(120s)
  tab = open_older(each(false, true))
  expect tab.texts(css(".verdict hgroup > *")) == [
    "7 of 9 villages reached in time",
    "260 voters would have no ballot box when Sun 1 Oct begins.",
  ]
  expect tab.texts(css(".problems :is(strong, small)")) == [
    "Dona Flor is trapped at Santa Luzia",
    "Praia do Boto has 89 cm on Fri 29 Sep, and the boat needs 100.",
    "Bom Jesus is reached too late",
    "Its equipment lands on Mon 2 Oct, 13:44.",
    "Ponta Alegre is missing its equipment",
    "No trip carries it.",
  ]
  expect tab.texts(css(".last-chance"))
    == ["Thu 21 Sep, 11:00", "Fri 22 Sep, 06:00", "Wed 27 Sep, 09:00", "Sat 30 Sep, 13:00"]
  tab.click("Details of trip 2")
  expect not tab.is_visible("Collect on the way home")
  tab.click("Dates")
  expect not tab.is_checked("Bring the votes home")
}

test "a new plan brings the votes home, by the end of its own calendar" {
  tab = open_with(plan_of([]))
  tab.click("New")
  tab.click("Empty plan")
  tab.click("Replace the plan")
  season = saved_plan(tab).season
  expect season.due_day == season.last_day and season.closing_time == 17 * 60
}

fn switch_votes(tab: BrowserTab) {
  tab.click("Dates")
  tab.click("Bring the votes home")
  tab.click("Save")
}

test "collecting stops survive a reload and a file, and go when the votes are turned off" {
  set_time_limit(120s)
  tab = open_older(true)
  older = saved_plan(tab)
  switch_votes(tab)
  expect problem_titles(tab)[3..]
    == [2, 4, 5, 6, 7, 8, 11].map(place => "{older.river.name(place)}'s votes are uncollected")
  tab.click("Calendar")
  tab.click("Details of trip 2")
  tab.click("Collect on the way home")
  with_stops = saved_plan(tab)
  expect with_stops.trips[1].stops.map(stop => (stop.place, stop.collects))
    == [(6, false), (7, false), (7, true), (6, true)]
  tab.reload()
  tab.click("Download")

  other = open_tab("/", browser: "other")
  choose(other, tab.downloads()[0].body)
  other.click("Replace the plan")
  expect saved_plan(other) == with_stops

  switch_votes(other)
  expect saved_plan(other) == older
  expect other.is_visible("2 collecting stops were removed. Undo brings them back.")
  expect not other.has_text(css("body"), "Departures were moved")
  other.click("Undo")
  expect saved_plan(other) == with_stops and other.is_checked("Bring the votes home")
}
