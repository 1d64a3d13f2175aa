// The drawing of one trip. Time runs across, and distance from the base runs up, so a journey is a
// hill whose slopes show its speed. All positions are percentages.
import ../rules/collections { Collection, handed_in_at, is_picked_up }
import ../rules/outings { Outing }
import ../rules/plan { Plan }
import ../rules/river { Place, River, base, far_end }
import ../rules/season { Minute, Season, day_of }
import ../rules/stop { StopId }
import ../words
import ./scale { x_of }

pub type Activity = sailing | stopover | waiting | polls | stuck

pub data Stroke { activity: Activity, x1: F64, y1: F64, x2: F64, y2: F64 }

pub type Deed = stopover | delivery | pickup | no_vote

// A stop that the boat gets to within the calendar.
pub data Call { key stop: StopId, deed: Deed, begins: Minute, ends: Minute, y: F64 }

pub fn Call.is_late(self, season: Season) -> Bool {
  @deed == :delivery and not season.is_in_time(@begins)
}

pub fn Call.tip(self, plan: Plan) -> Text {
  there = "{plan.river.name(@stop.place)} on {words.moment(@begins)}"
  match @deed {
    :stopover => "Stops at {there}"
    :delivery => "Delivers to {there}"
    :pickup => "Picks up the votes at {there}"
    :no_vote => "Calls at {there}, but there was no vote"
  }
}

pub data HandIn { key time: Minute, villages: List<Place> }

// Shallows on the route, with the days on which they're too low for this boat. On `days_elsewhere`,
// the boat is at their height on another branch, where its line would seem to cut through the sand.
pub data Bar {
  key place: Place,
  name: Text,
  y: F64,
  low_days: List<Int>,
  days_elsewhere: List<Int>,
}

pub fn Bar.striped_days(self) -> List<Int> { @low_days.filter(day => @days_elsewhere.has(day)) }

pub data Track {
  strokes: List<Stroke> = [],
  calls: List<Call> = [],
  hand_ins: List<HandIn> = [],
  bars: List<Bar> = [],
}

pub fn of(plan: Plan, outing: Outing, votes: [Collection]) -> Track {
  (voyage, journey) = (outing.voyage, outing.journey)
  heights = heights_of(plan, outing)
  var track = Track { bars: bars_of(plan, outing, heights) }
  if voyage.legs.is_empty() { return track }

  var pen = Pen { plan, x: x_of(plan.season, voyage.departure * 60), y: heights[base] }
  for i, passage in journey.passages {
    leg = voyage.legs[i]
    pen.draw(:waiting, passage.leaves, heights[leg.from])
    pen.draw(:sailing, passage.arrives, heights[leg.to])
    villages = handed_in_at(votes, voyage.trip, passage.arrives)
    if not villages.is_empty() {
      track.hand_ins.push(HandIn { time: passage.arrives, villages })
    }

    for visit in leg.visits(plan.season, passage.arrives) {
      (begins, ends) = (visit.begins, visit.ends())
      if begins >= plan.season.end() { break }

      pen.draw(:polls, begins, pen.y)
      pen.draw(:stopover, ends, pen.y)
      deed: Deed = if visit.stop.collects {
        if is_picked_up(votes, leg.to) { :pickup } else { :no_vote }
      } else {
        if leg.delivers { :delivery } else { :stopover }
      }

      track.calls.push(Call { stop: visit.stop.id(), deed, begins, ends, y: pen.y })
    }
  }

  if journey.ending != :home { pen.draw(:stuck, plan.season.end(), pen.y) }
  Track { ..track, strokes: pen.strokes }
}

type Pen { plan: read Plan, x: F64, y: F64, strokes: List<Stroke> = [] }

fn Pen.draw(edit self, activity: Activity, until: Minute, y: F64) {
  x = x_of(@plan.season, until)
  if x > @x {
    @strokes.push(Stroke { activity, x1: @x, y1: @y, x2: x, y2: y })
  }

  (@x, @y) = (x, y)
}

// For each place, by its number. The base is at 100, and the route's farthest landing is at 0.
fn heights_of(plan: Plan, outing: Outing) -> List<F64> {
  river = plan.river
  farthest = outing.voyage.legs.map(leg => river.distance_from_base(leg.to)).max() else 1
  List.filled_by(
    river.landings.size + 1,
    place => 100.0 - 100.0 * F64(river.distance_from_base(place)) / F64(farthest),
  )
}

fn bars_of(plan: Plan, outing: Outing, heights: [F64]) -> List<Bar> {
  var bars = List<Bar>()
  for leg in outing.voyage.legs {
    shallows = leg.reach.shallows else continue
    if not leg.is_outward() or bars.any(bar => bar.place == leg.to) { continue }

    y = (heights[leg.from] + heights[leg.to]) / 2.0
    low_days =
      plan.season.days().filter(day => not leg.has_water(outing.voyage.boat, plan.season, day))
    days_elsewhere = days_on_other_branches(plan, outing, heights, y, leg.to)
    bars.push(Bar { place: leg.to, name: shallows.name, y, low_days, days_elsewhere })
  }

  bars
}

// A boat that's tied up this near to the height of the sand is drawn touching it.
const touching = 11.0

// The days on which the boat is at height `y`, on a branch that doesn't have the reach to `place`.
fn days_on_other_branches(
  plan: Plan,
  outing: Outing,
  heights: [F64],
  y: F64,
  place: Place,
) -> List<Int> {
  passages = outing.journey.passages
  var days = List<Int>()
  for i, passage in passages {
    leg = outing.voyage.legs[i]
    far = far_end(leg.from, leg.to)
    if far != place and heights[far] <= y <= heights[leg.reach.from] {
      days.push(day_of(passage.leaves))
    }

    if (heights[leg.to] - y).abs() < touching and are_on_two_branches(plan.river, leg.to, place) {
      until = passages.get(i + 1).map(next => day_of(next.leaves)) else plan.season.last_day
      for day in day_of(passage.arrives)..=until { days.push(day) }
    }
  }

  days
}

// Only the earlier of two places can be on the other's way to the base.
fn are_on_two_branches(river: River, a: Place, b: Place) -> Bool {
  not river.way(base, max(a, b)).has(min(a, b))
}
