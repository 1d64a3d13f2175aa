// Lays the river out as a diagram, with downstream branches to the left of the base and upstream
// ones to the right. A longer reach is drawn longer, but not to scale, so that names have room.
import ../rules/river { Direction, Place, River, base }

const lane_height = 78.0
pub const shortest_reach = 95.0
const longest_reach = 135.0
const margin_x = 62.0
const margin_y = 42.0
const least_width = 900.0
const least_height = 240.0

pub data Point { x: F64, y: F64 }

// `points` has one for each place, by its number.
pub data Layout { points: List<Point>, width: F64, height: F64 }

pub fn of(river: River) -> Layout {
  var points = List.filled(river.landings.size + 1, Point { x: 0.0, y: 0.0 })
  for side in Direction.all {
    branches = river.beyond(base).filter(place => river.landing(place).reach.lies == side)
    spread(edit points, river, base, branches, if side == :upstream { 1.0 } else { -1.0 })
  }

  framed(points)
}

// Gives each branch a lane for each of its ends, and centers them all on the place that they leave.
fn spread(edit points: List<Point>, river: River, from: Place, branches: [Place], sign: F64) {
  longest = river.landings.map(landing => Int(landing.reach.distance)).max() else return
  var top = points[from].y - F64(branches.sum(place => ends(river, place))) * lane_height / 2.0
  for place in branches {
    room = F64(ends(river, place)) * lane_height
    share = F64(river.landing(place).reach.distance) / F64(longest)
    length = shortest_reach + (longest_reach - shortest_reach) * share
    points[place] = Point { x: points[from].x + sign * length, y: top + room / 2.0 }
    spread(edit points, river, place, river.beyond(place), sign)
    top += room
  }
}

// How many branch ends lie at or beyond a place.
pub fn ends(river: River, place: Place) -> Int {
  max(1, river.beyond(place).sum(next => ends(river, next)))
}

fn framed(points: [Point]) -> Layout {
  (xs, ys) = (points.map(point => point.x), points.map(point => point.y))
  (left, right) = (xs.min() else 0.0, xs.max() else 0.0)
  (top, bottom) = (ys.min() else 0.0, ys.max() else 0.0)
  width = max(least_width, right - left + 2.0 * margin_x)
  height = max(least_height, bottom - top + 2.0 * margin_y)
  (dx, dy) = ((width - left - right) / 2.0, (height - top - bottom) / 2.0)
  Layout { points: points.map(point => Point { x: point.x + dx, y: point.y + dy }), width, height }
}

// The point that's `share` of the way along the reach to `place`, which winds as a river does.
pub fn Layout.along(self, river: River, place: Place, share: F64) -> Point {
  (from, to) = (@points[river.landing(place).reach.from], @points[place])
  eased = share * share * (3.0 - 2.0 * share)
  half_turns = share * 3.14159
  bend = (if place % 2 == 0 { 1.0 } else { -1.0 }) * (8.0 + F64(place * 5 % 7))
  Point {
    x: from.x + (to.x - from.x) * share,
    y: from.y + (to.y - from.y) * eased + bend * half_turns.sin() * (2.0 * half_turns).sin(),
  }
}
