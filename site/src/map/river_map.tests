import test_tabs { css, wait }
import ../browsing { open_with }
import ../example { october }
import ../rules/fixtures { at, plan_of, trip }
import ../rules/still_river { waiting_plan }

with test_tabs

test "the map names every landing, and marks what becomes of each village" {
  tab = open_with(plan_of([trip(1, at(0, 6), [2]), trip(2, at(4, 6), [3], boat: 2)]))
  expect tab.texts(css(".landing")) == ["Fork", "Left", "Right", "Far"]
  expect ["in-time", "late", "missing"].flat_map(
    fate => tab.texts(css(".landing[data-fate={fate}]"))
  ) == ["Left", "Right", "Far"]
}

test "the map shows the depth, the deliveries and a stuck boat as of the chosen day" {
  tab = open_with(plan_of([trip(1, at(3, 6), [2])]))
  tab.click("Show Sun 4 Jan on the map")
  expect tab.texts(css(".controls .now")) == ["Sun 4 Jan, 12:00"]
  expect tab.texts(css(".sandbank")) == ["70 cm"]
  expect tab.texts(css(".boat")) == ["Launch", "Twin"]
  expect tab.count(css(".landed")) == 0

  tab.type("Time shown on the map", "{at(5, 2) / 60}")
  expect tab.texts(css(".sandbank")) == ["50 cm"]
  expect tab.texts(css(".boat")) == ["Launch · stuck", "Twin"]
  expect tab.texts(css(".landed")) == ["Left"]
}

test "Play runs from the first day to the last, and can be paused" {
  tab = open_with(plan_of([trip(1, at(0, 6), [2])]))
  tab.set_frame_rate(5)
  tab.click("Play")
  wait(2400ms)
  tab.click("Pause")
  paused = tab.texts(css(".controls .now"))
  expect paused[0].starts_with("Fri 2 Jan")
  wait(2s)
  expect tab.texts(css(".controls .now")) == paused

  tab.click("Play")
  wait(12s)
  expect tab.texts(css(".controls .now")) == ["Thu 8 Jan, 23:59"] and tab.is_visible("Play")
}

test "a boat is drawn at its landing, or on the reach that it's sailing" {
  tab = open_with(plan_of([trip(1, at(0, 6), [3])]))
  (fork, right) = (
    tab.bounding_box(css(".landing", text: "Fork")),
    tab.bounding_box(css(".landing", text: "Right")),
  )
  launch = css(".boat", text: "Launch")

  tab.click("Show Thu 1 Jan on the map")
  expect tab.attribute(launch, "transform")
    == tab.attribute(css(".landing", text: "Fork"), "transform")
  tab.click("Show Fri 2 Jan on the map")
  expect fork.x < tab.bounding_box(launch).x < right.x
}

test "the current's arrows point downstream" {
  var plan = plan_of([])
  plan.river.landings[3].reach.lies = :downstream
  tab = open_with(plan)
  points_right = [1, 4].map(nth => {
    transform = tab.attribute(css(".current:nth-child({nth} of .current)"), "transform") else ""
    degrees = transform.cut_text("rotate(").1?.replace(")", "").to_float() else panic("no rotation")
    degrees.abs() < 90.0
  })

  expect points_right == [false, true]
}

test "votes wait on the map from the close of the polls until they're picked up" {
  // Perto has no vote, and nothing collects Alto's.
  var plan = waiting_plan()
  _ = plan.trips[0].stops.pop()
  tab = open_with(plan)
  for (day, hour, villages, summary) in [
    (1, 16, "", "Votes can be picked up from Sun 1 Oct, 17:00"),
    (1, 17, "Alto Meio", "Votes wait at 2 villages"),
    (2, 9, "Alto Meio", "Votes wait at 2 villages"),
    (2, 10, "Alto", "Votes wait at 1 village"),
    (5, 23, "Alto", "Votes wait at 1 village"),
  ] {
    tab.type("Time shown on the map", "{at(october(day), hour) / 60}")
    expect tab.texts(css(".landing:has(.votes)")).join(" ") == villages
    expect tab.texts(css(".votes-waiting")) == [summary]
  }

  expect tab.attribute(css(".landing:has(.votes)"), "data-tip") == "Alto: its votes are waiting"
}
