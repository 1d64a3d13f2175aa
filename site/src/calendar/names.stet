// Where the words go on a trip's drawing. Lengths are in pixels from the top left of the plot, and
// the sizes here are those in chart.css and handles.css.
import ../labels { Area, Label, Sheet, Spot, around, pixel, width_of, widths_for }
import ../rules/outings { Outing }
import ../rules/plan { Plan }
import ../rules/river { Place }
import ../rules/season { Hour, Season, midnight }
import ../rules/stop { StopId }
import ./scale
import ./track { Bar, Call, Track }

pub const plot_height = 74
const room_above = 24
const room_below = 21
const line_height = 14

// This is spare width, for a font that's broader than was guessed.
const slack = 6

pub const late = "late"
pub const last_chance = "latest"
pub const other_branch = "other branch"

// A line leads from `tether` to a name that isn't in its usual spot. Where there's little room, a
// late delivery has just the word "late".
pub data CallName { label: Label, tether: (Int, Int)?, is_only_late: Bool }

// Whatever has no room is left out. `asides` are for the sand that the boat only seems to cross.
pub data Names {
  width: Int,
  latest: Label? = none,
  stuck: Label? = none,
  calls: Map<StopId, CallName> = Map(),
  bars: Map<Place, Label> = Map(),
  asides: List<Label> = [],
}

type Plot { season: Season, width: Int, sheet: Sheet }

fn Plot.x_of(self, minute: Int) -> Int { pixel(scale.x_of(@season, minute) * F64(@width) / 100.0) }

fn y_of(percent: F64) -> Int { pixel(percent * F64(plot_height) / 100.0) }

fn Plot.handle_of(self, call: Call) -> Int { min(@x_of(call.ends), @width - 10) }

pub fn of(plan: Plan, outing: Outing, drawn: Track, latest: Hour?, width: Int) -> Names {
  bounds = Area { left: 0, top: -room_above, width, height: room_above + plot_height + room_below }
  var plot = Plot { season: plan.season, width, sheet: Sheet { bounds } }
  plot.sheet.taken = plot.fixtures(outing, drawn, latest)

  var names = Names { width }
  if latest is some(hour) and not outing.voyage.legs.is_empty() {
    names.latest = plot.place_latest(hour)
  }

  if drawn.strokes.last() is some(last) and outing.journey.ending != :home {
    names.stuck = plot.place_stuck(y_of(last.y2))
  }

  for call in drawn.calls.sorted_by(it => not it.is_late(plan.season)) {
    if plot.name_call(call, plan.river.name(call.stop.place)) is some(name) {
      names.calls[call.stop] = name
    }
  }

  for bar in drawn.bars {
    striped = bar.striped_days()
    for day in striped.filter(it => not striped.has(it - 1)) {
      if plot.place_aside(bar, day) is some(label) { names.asides.push(label) }
    }
  }

  // The shallows' names begin from whichever side the journey leaves empty.
  is_from_left = plot.x_of(outing.voyage.departure * 60) > width / 4
  for bar in drawn.bars {
    if plot.name_bar(bar, is_from_left) is some(label) { names.bars[bar.place] = label }
  }

  names
}

// The handles and marks, which can't make way.
fn Plot.fixtures(self, outing: Outing, drawn: Track, latest: Hour?) -> List<Area> {
  departure = @x_of(outing.voyage.departure * 60).clamp(13, max(13, @width - 13))
  var areas: List<Area> = [around(departure, plot_height, 28, 28)]
  for call in drawn.calls {
    areas.push(around(@x_of(call.begins), y_of(call.y), 16, 16))
    areas.push(around(@handle_of(call) + 4, y_of(call.y), 12, 22))
  }

  for hand_in in drawn.hand_ins { areas.push(around(@x_of(hand_in.time), plot_height, 22, 22)) }

  if latest is some(hour) {
    areas.push(around(@x_of(hour * 60) + 1, plot_height + 5, 4, 26))
  }

  areas
}

fn Plot.place_latest(edit self, hour: Hour) -> Label? {
  x = @x_of(hour * 60)
  var spots = List<Spot>()
  for away in 14..=98 by 14 {
    for y in [plot_height + 12, plot_height - 12] {
      spots.push(Spot { x: x + away, y, align: :start })
      spots.push(Spot { x: x - away, y, align: :end })
    }
  }

  @sheet.place(spots, [width_of(last_chance) + slack], line_height)
}

// "Trapped" or "Stopped" goes as near as it can to the end of the boat's line.
fn Plot.place_stuck(edit self, y: Int) -> Label? {
  var spots = List<Spot>()
  for inset in 4..@width by 20 {
    for drop in [0, 22, -22] {
      spots.push(Spot { x: @width - inset, y: y + drop, align: :end })
    }
  }

  @sheet.place(spots, [88], 20)
}

fn Plot.name_call(edit self, call: Call, name: Str) -> CallName? {
  (x, y, handle) = (@x_of(call.begins), y_of(call.y), @handle_of(call))

  // Votes are mostly collected on the way down the hill, where the room is on the other side.
  usual = if call.stop.collects {
    Spot { x: handle + 11, y: y - 11, align: :start }
  } else {
    Spot { x: x - 8, y: y - 11, align: :end }
  }

  var spots: List<Spot> = [usual]
  for away in [12, 24, 36, 48] {
    for rise in [0, -8, 8, -16, 16] {
      spots.push(Spot { x: x - away, y: y + rise, align: :end })
      spots.push(Spot { x: handle + 4 + away, y: y + rise, align: :start })
    }
  }

  is_late = call.is_late(@season)
  extra = slack + (if is_late { width_of(" · {late}") } else { 0 })
  named = @sheet.place(spots, widths_for(name).map(width => width + extra), line_height)
  if named is none and not is_late { return none }

  label = named else try @sheet.place(spots, [width_of(late) + slack], line_height)
  start = if label.spot.align == :end { x } else { handle + 4 }
  CallName {
    label,
    tether: if label.spot == usual { none } else { some((start, y)) },
    is_only_late: named is none,
  }
}

fn Plot.place_aside(edit self, bar: Bar, day: Int) -> Label? {
  middle = @x_of(midnight(day) + (@season.dawn + @season.dusk) / 2)
  var spots = List<Spot>()
  for y in beside(bar) {
    spots.push(Spot { x: middle + 18, y, align: :start })
    spots.push(Spot { x: middle - 18, y, align: :end })
  }

  @sheet.place(spots, [width_of(other_branch) + slack], line_height)
}

fn Plot.name_bar(edit self, bar: Bar, is_from_left: Bool) -> Label? {
  var spots = List<Spot>()
  for inset in 6..@width by 40 {
    for y in beside(bar) {
      spots.push(
        if is_from_left {
          Spot { x: inset, y, align: :start }
        } else {
          Spot { x: @width - inset, y, align: :end }
        }
      )
    }
  }

  @sheet.place(spots, widths_for(bar.name).map(width => width + slack), line_height)
}

// The heights of a line of words just below the sand, and just above it.
fn beside(bar: Bar) -> List<Int> { [y_of(bar.y) + 12, y_of(bar.y) - 12] }
