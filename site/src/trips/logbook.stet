// A trip told as its crew would read it, line by line.
import ../problems
import ../rules/outings { Outing }
import ../rules/plan { Plan }
import ../rules/season { day_of }
import ../words

pub type Kind = sailing | delivery | pause | trouble

// `time` is blank for a line that has no time of its own.
pub data Entry { kind: Kind, day: Int, time: Text = "", text: Text, note: Text = "" }

pub fn of(plan: Plan, outing: Outing) -> List<Entry> {
  (voyage, journey) = (outing.voyage, outing.journey)
  var entries = List<Entry>()
  var today = day_of(voyage.departure * 60)
  if journey.ready > voyage.departure * 60 and not journey.passages.is_empty() {
    entries.push(Entry {
      kind: :pause,
      day: today,
      text: "Waits for {voyage.boat.name} to come back",
    })

    today = day_of(journey.ready)
  }

  for i, passage in journey.passages {
    if day_of(passage.leaves) > today { entries.push(nights(plan, outing, i, today)) }
    today = day_of(passage.leaves)
    entries.push(sailing(plan, outing, i))
    if voyage.legs[i].stay is not none { entries.push(call(plan, outing, i)) }
  }

  if problems.of_outing(plan, outing) is some(problem) {
    entries.push(Entry { kind: :trouble, day: today, text: problem.title, note: problem.detail })
  }

  entries
}

fn sailing(plan: Plan, outing: Outing, index: Size) -> Entry {
  (leg, passage) = (outing.voyage.legs[index], outing.journey.passages[index])
  day = day_of(passage.leaves)
  var note = "{leg.reach.distance} km {if leg.is_upstream() { "upstream" } else { "downstream" }}"
  if leg.reach.shallows is some(shallows) {
    note += ", {shallows.depth_on(day)} cm at {shallows.name}"
  }

  Entry {
    kind: :sailing,
    day,
    time: "{words.clock(passage.leaves)}–{words.clock(passage.arrives)}",
    text: "To {plan.river.name(leg.to)}",
    note,
  }
}

fn call(plan: Plan, outing: Outing, index: Size) -> Entry {
  (leg, arrives) = (outing.voyage.legs[index], outing.journey.passages[index].arrives)
  (kind, text) = if not leg.delivers {
    (Kind.pause, "Stops over")
  } else if plan.season.is_in_time(arrives) {
    (Kind.delivery, "Delivers the equipment")
  } else {
    (Kind.trouble, "Delivers the equipment too late")
  }

  Entry { kind, day: day_of(arrives), text, note: "stays {words.span((leg.stay else 0) * 60)}" }
}

// The nights that the boat spends at a landing, from `since` until it starts the leg at `index`.
fn nights(plan: Plan, outing: Outing, index: Size, since: Int) -> Entry {
  (voyage, journey) = (outing.voyage, outing.journey)
  (leg, passage) = (voyage.legs[index], journey.passages[index])
  count = day_of(passage.leaves) - since
  first_light =
    leg.first_light(voyage.boat, plan.season, journey.ready_for(voyage, plan.season, index))

  Entry {
    kind: :pause,
    day: since,
    text: "{if count == 1 { "Night" } else { "{count} nights" }} at {plan.river.name(leg.from)}",
    note: if first_light == passage.leaves { "" } else { "waiting for the water to rise" },
  }
}

// The entries of each day that has any.
pub fn by_day(entries: [Entry]) -> Map<Int, List<Entry>> {
  var days = Map<Int, List<Entry>>()
  for entry in entries { days.get_or_insert(entry.day, []).push(entry) }

  days
}

// Plain text, to send to the crew.
pub fn as_text(plan: Plan, outing: Outing) -> Text {
  var text = "Trip {outing.voyage.trip}: {outing.voyage.boat.name}, from {plan.river.base_name}\n"
  for day, entries in by_day(of(plan, outing)) {
    text += "\n{words.day_name(day)}\n"
    for entry in entries {
      note = if entry.note.is_empty() { "" } else { "({entry.note})" }
      text += "{entry.time} {entry.text} {note}".trim() + "\n"
    }
  }

  text
}
