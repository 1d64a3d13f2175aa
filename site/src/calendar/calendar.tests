import test_tabs { BrowserTab, css }
import ../browsing { open_with, times }
import ../example { october, september }
import ../rules/fixtures { at, plan_of, set_shallows, trip }
import ../rules/still_river {
  alto, fetching_plan, launch_trip, perto, still_plan, there_and_back, waiting_plan,
}
import ../rules/stop { ordinary }

with test_tabs

// Each line of a trip's drawing, as its class and the point where it ends.
fn lines(tab: BrowserTab) -> List<Text> {
  List.filled_by(tab.count(css(".plot > svg line")), index => {
    line = css(".plot > svg line:nth-child({index + 1})")
    [x, y] =
      ["x2", "y2"].map(name => tab.attribute(line, name)?.to_float() else -1.0) else panic("")
    "{tab.attribute(line, "class") else ""} {x.to_fixed(1)} {y.to_fixed(0)}"
  })
}

test "the calendar has a column for each day, and marks the vote" {
  tab = open_with(plan_of([]))
  expect tab.texts(css(".day small")) == ["Thu", "Fri", "Sat", "Sun", "Mon", "Vote", "Wed", "Thu"]
}

test "a row says when its trip leaves and is home, and the latest departure that works" {
  // Trip 2 asks for 14:00, which is too late in the day for the five hours to the fork.
  tab = open_with(plan_of([trip(1, at(3, 6), [2]), trip(2, at(0, 14), [3], boat: 2)]))
  expect times(tab, 1) == ["Sun 4 Jan, 06:00", "Trapped", "Sat 3 Jan, 12:00"]
  expect times(tab, 2) == ["Fri 2 Jan, 06:00", "Sun 4 Jan, 16:00", "Sun 4 Jan, 12:00"]
}

test "a journey is drawn leg by leg, until the boat is stuck" {
  // A day is 12.5 wide, with dawn 1.5 in and 0.79 for each hour of light. The fork is at 40 of 88
  // km.
  tab = open_with(plan_of([trip(1, at(3, 5), [2])]))
  expect lines(tab) == [
    "waiting 39.0 100",
    "sailing 43.0 55",
    "sailing 47.7 0",
    "stopover 48.5 0",
    "stuck 100.0 0",
  ]
  expect tab.texts(css(".stuck-label")) == ["Trapped"]
  expect tab.count(css(".bar .sand")) == 4
}

test "a late delivery is marked on the calendar" {
  tab = open_with(plan_of([trip(1, at(4, 6), [1, 3])]))
  expect tab.texts(css(".call-name")) == ["Fork", "Right · late"]
  expect tab.attribute(css(".call[data-fate]"), "data-tip")
    == "Delivers to Right on Tue 6 Jan, 16:00"
}

test "the shallows' row has each day's depth, and says which boats can't cross" {
  var plan = plan_of([])
  plan.boats[1].draft = 30
  tab = open_with(plan)
  expect tab.texts(css(".depth")) == ["100", "90", "80", "70", "60", "50", "40", "30"]
  expect tab.is_visible("A dot for each boat that can't cross")
  expect [1, 2].map(boat => tab.count(css(".depth [data-boat='{boat}']"))) == [4, 2]
  expect [4, 5, 7].map(
    nth => tab.attribute(css(".depth:nth-child({nth} of .depth)"), "data-tip") else ""
  )
    == [
      "Sun 4 Jan: deep enough for every boat",
      "Mon 5 Jan: too low for Launch",
      "Wed 7 Jan: too low for Launch, Twin",
    ]
}

// Where something begins and ends, in days from the calendar's left edge.
fn days_across(tab: BrowserTab, selector: Str) -> List<Text> {
  lane = tab.bounding_box(css(".trip .lane"))
  boxes = tab.bounding_boxes(css(selector))
  edges = [boxes[0].x, boxes[boxes.size - 1].x + boxes[boxes.size - 1].width]
  edges.map(x => ((x - lane.x) * 8.0 / lane.width).to_fixed(1))
}

test "the marks on a trip's row stand over the right days" {
  tab = open_with(plan_of([trip(1, at(3, 6), [2])]))
  expect days_across(tab, ".plot .working") == ["0.0", "2.5"]
  expect days_across(tab, ".plot .latest")[0] == "2.5"
  expect days_across(tab, ".plot .sand") == ["4.0", "8.0"]
  expect days_across(tab, ".trip .voting-day") == ["5.0", "6.0"]
  expect days_across(tab, ".handle.departure") == ["3.0", "3.2"]
  expect days_across(tab, ".handle.stopover")[0] == "3.9"
}

test "a stopover after the vote isn't a late delivery" {
  tab = open_with(plan_of([trip(1, at(6, 6), [1])]))
  expect tab.texts(css(".call-name")) == ["Fork"]
}

test "there's sand on a day that's too low, though the boat passes its height on another branch" {
  var plan =
    still_plan([launch_trip(1, at(september(18), 6), [alto, perto].map(ordinary), stays: [2, 48])])
  set_shallows(edit plan, alto, [(september(19), 70), (september(20), 60)])
  tab = open_with(plan)
  expect tab.texts(css("#trip-1 .home")) == ["Thu 21 Sep, 14:00"]

  lane = tab.bounding_box(css(".trip .lane"))
  days = tab.bounding_boxes(css(".plot .sand"))
    .map(box => ((box.x - lane.x) * 18.0 / lane.width).round())
  expect days == List.filled_by(16, index => F64(index + 2))

  // It's on its way home from Perto on the 21st.
  expect tab.bounding_boxes(css(".plot .sand.elsewhere"))
    == [tab.bounding_boxes(css(".plot .sand"))[1]]
  expect tab.attribute(css(".plot .sand.elsewhere"), "data-tip")
    == "The boat is on another branch, and doesn't cross Bar."
  expect tab.texts(css(".plot .aside")) == ["other branch"]
}

fn tips(tab: BrowserTab, mark: Str) -> List<Text> {
  List.filled_by(tab.count(css(".plot {mark}")), index => {
    tab.attribute(css(".plot :nth-child({index + 1} of {mark})"), "data-tip") else ""
  })
}

test "pickups are told from deliveries, and the wait and the hand-in are drawn" {
  tab = open_with(waiting_plan())
  expect tips(tab, ".call[data-fate]").last() == "Delivers to Fim on Fri 29 Sep, 10:00"
  expect tips(tab, ".call.pickup") == [
    "Picks up the votes at Fim on Sun 1 Oct, 17:00",
    "Picks up the votes at Meio on Mon 2 Oct, 10:00",
    "Picks up the votes at Alto on Mon 2 Oct, 16:00",
  ]
  expect tips(tab, ".hand-in[data-fate=in-time]")
    == ["Hands in the votes from Alto, Meio, Fim on Tue 3 Oct, 10:00"]

  // Polls close 13.82 days into the 18.
  expect lines(tab).filter(line => line.starts_with("polls")) == ["polls 76.8 0"]
}

test "each hand-in has its mark, and a late one says so" {
  var plan = fetching_plan([perto, alto])
  plan.season.due_day = october(2)
  tab = open_with(plan)
  expect ["in-time", "late"].flat_map(fate => tips(tab, ".hand-in[data-fate={fate}]")) == [
    "Hands in the votes from Perto on Mon 2 Oct, 10:00",
    "Hands in the votes from Alto on Tue 3 Oct, 10:00, too late",
  ]
}

test "a village with no vote is called at, and nothing is handed in" {
  tab = open_with(there_and_back(at(october(1), 6), perto))
  expect tips(tab, ".no-vote") == ["Calls at Perto on Sun 1 Oct, 17:00, but there was no vote"]
  expect tips(tab, ".hand-in") == []
}

test "the deadline is at the end of the due day, even if that's voting day or the last" {
  set_time_limit(120s)
  (due, heading, edge) = each((5, "Vote", "6.0"), (6, "Due", "7.0"), (7, "Due", "8.0"))
  var plan = plan_of([trip(1, at(0, 6), [2])])
  plan.season.due_day = due
  tab = open_with(plan)
  expect days_across(tab, ".trip .deadline") == [edge, edge]
  expect tab.bounding_box(css(".trip .deadline")).overlaps(tab.bounding_box(css(".trip .lane")))
  expect tab.texts(css(".day.due small:has(svg)")) == [heading]
}
