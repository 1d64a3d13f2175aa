// A trip told as its crew would read it, line by line.
import ../problems
import ../rules/collections { Collection, handed_in_at, is_picked_up }
import ../rules/legs { Leg, Visit }
import ../rules/outings { Outing }
import ../rules/plan { Plan }
import ../rules/river { Place }
import ../rules/season { Minute, day_of }
import ../words

// An achievement is a delivery, a pickup or a hand-in that goes as it should.
pub type Kind = sailing | achievement | pause | trouble

// `time` is blank for a line that has no time of its own.
pub data Entry { kind: Kind, day: Int, time: Text = "", text: Text, note: Text = "" }

pub fn of(plan: Plan, outing: Outing, votes: [Collection]) -> List<Entry> {
  (voyage, journey) = (outing.voyage, outing.journey)
  var entries = List<Entry>()
  var today = day_of(voyage.departure * 60)
  if journey.ready > voyage.departure * 60 and not journey.passages.is_empty() {
    entries.push(Entry {
      kind: :pause,
      day: today,
      text: "Waits for {voyage.boat.name} to come back",
    })

    today = day_of(journey.ready)
  }

  for i, passage in journey.passages {
    if day_of(passage.leaves) > today { entries.push(nights_before(plan, outing, i, today)) }
    today = day_of(passage.leaves)
    entries.push(sailing(plan, outing, i))
    handed_in = handed_in_at(votes, voyage.trip, passage.arrives)
    if not handed_in.is_empty() { entries.push(hand_in(plan, handed_in, passage.arrives)) }

    leg = voyage.legs[i]
    for visit in leg.visits(plan.season, passage.arrives) {
      if visit.ready < visit.begins {
        note = "until {words.moment(visit.begins)}"
        entries.push(Entry { kind: :pause, day: today, text: "Waits for the polls to close", note })
      }

      day = day_of(visit.begins)
      if day > today { entries.push(nights(plan, leg.to, today, day)) }
      today = day
      entries.push(
        if visit.stop.collects { pickup(plan, visit, votes) } else { call(plan, leg, visit) }
      )
    }
  }

  if problems.of_outing(plan, outing) is some(problem) {
    entries.push(Entry { kind: :trouble, day: today, text: problem.title, note: problem.detail })
  }

  entries
}

fn sailing(plan: Plan, outing: Outing, index: Size) -> Entry {
  (leg, passage) = (outing.voyage.legs[index], outing.journey.passages[index])
  day = day_of(passage.leaves)
  var note = "{leg.reach.distance} km {if leg.is_upstream() { "upstream" } else { "downstream" }}"
  if leg.reach.shallows is some(shallows) {
    note += ", {shallows.depth_on(day)} cm at {shallows.name}"
  }

  Entry {
    kind: :sailing,
    day,
    time: "{words.clock(passage.leaves)}–{words.clock(passage.arrives)}",
    text: "To {plan.river.name(leg.to)}",
    note,
  }
}

fn call(plan: Plan, leg: Leg, visit: Visit) -> Entry {
  (kind, text) = if not leg.delivers {
    (Kind.pause, "Stops over")
  } else if plan.season.is_in_time(visit.begins) {
    (Kind.achievement, "Delivers the equipment")
  } else {
    (Kind.trouble, "Delivers the equipment too late")
  }

  Entry { kind, day: day_of(visit.begins), text, note: stay(visit) }
}

fn stay(visit: Visit) -> Text { "stays {words.span(visit.stop.stay * 60)}" }

fn pickup(plan: Plan, visit: Visit, votes: [Collection]) -> Entry {
  (kind, text) = if is_picked_up(votes, visit.stop.place) {
    (Kind.achievement, "Picks up the votes")
  } else if visit.begins < plan.season.end() {
    (Kind.pause, "Calls for the votes, but there was no vote")
  } else {
    (Kind.trouble, "Calls for the votes after the calendar ends")
  }

  Entry {
    kind,
    day: day_of(visit.begins),
    time: words.clock(visit.begins),
    text,
    note: stay(visit),
  }
}

fn hand_in(plan: Plan, villages: [Place], time: Minute) -> Entry {
  (kind, text) = if plan.season.is_back_in_time(time) {
    (Kind.achievement, "Hands in the votes")
  } else {
    (Kind.trouble, "Hands in the votes too late")
  }

  note = "from {villages.map(place => plan.river.name(place)).join(", ")}"
  Entry { kind, day: day_of(time), time: words.clock(time), text, note }
}

fn nights(plan: Plan, place: Place, since: Int, until: Int) -> Entry {
  count = until - since
  text = "{if count == 1 { "Night" } else { "{count} nights" }} at {plan.river.name(place)}"
  Entry { kind: :pause, day: since, text }
}

// The nights that the boat spends at a landing, from `since` until it starts the leg at `index`.
fn nights_before(plan: Plan, outing: Outing, index: Size, since: Int) -> Entry {
  (voyage, journey) = (outing.voyage, outing.journey)
  (leg, passage) = (voyage.legs[index], journey.passages[index])
  first_light =
    leg.first_light(voyage.boat, plan.season, journey.ready_for(voyage, plan.season, index))

  Entry {
    ..nights(plan, leg.from, since, day_of(passage.leaves)),
    note: if first_light == passage.leaves { "" } else { "waiting for the water to rise" },
  }
}

// The entries of each day that has any.
pub fn by_day(entries: [Entry]) -> Map<Int, List<Entry>> {
  var days = Map<Int, List<Entry>>()
  for entry in entries { days.get_or_insert(entry.day, []).push(entry) }

  days
}

// Plain text, to send to the crew.
pub fn as_text(plan: Plan, outing: Outing, votes: [Collection]) -> Text {
  var text = "Trip {outing.voyage.trip}: {outing.voyage.boat.name}, from {plan.river.base_name}\n"
  for day, entries in by_day(of(plan, outing, votes)) {
    text += "\n{words.day_name(day)}\n"
    for entry in entries {
      note = if entry.note.is_empty() { "" } else { "({entry.note})" }
      text += "{entry.time} {entry.text} {note}".trim() + "\n"
    }
  }

  text
}
