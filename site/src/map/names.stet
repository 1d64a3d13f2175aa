// Where the words go on the map. They're the same size on the screen however far it's zoomed, so
// zooming in makes room for more. Lengths are in pixels of the screen, unless they're in a Point.
import ../labels { Align, Area, Sheet, Spot, around, pixel, width_of, widths_for }
import ../rules/river { Place, River, base }
import ./layout { Layout, Point }

const line_height = 18

// The outline of the letters, or the rounded ends of a boat's tag, take this much at each end.
const outline = 3
pub const tag_end = 7

// The middle of the text is `x` and `y` from the mark that it names. It's drawn exactly `width`
// wide.
pub data Name { text: Text, is_whole: Bool, x: F64, y: F64, width: Int }

// `scale` is how many pixels a unit of the layout takes. A place that has no room isn't in
// `places`.
pub type Names {
  pub readonly scale: F64,
  pub readonly places: Map<Place, Name> = Map(),
  sheet: Sheet,
}

pub fn of(river: River, drawn: Layout, frame: (F64, F64), zoom: F64) -> Names {
  scale = min(frame.0 / drawn.width, frame.1 / drawn.height) * zoom
  (width, height) = (drawn.width * scale, drawn.height * scale)
  bounds = around(
    pixel(width / 2.0),
    pixel(height / 2.0),
    pixel(max(width, frame.0)),
    pixel(max(height, frame.1)),
  )
  zoom_buttons = Area {
    left: bounds.left + bounds.width - 120,
    top: bounds.top + bounds.height - 46,
    width: 120,
    height: 46,
  }

  var names = Names { scale, sheet: Sheet { bounds, taken: [zoom_buttons] } }
  for point in drawn.points {
    (x, y) = names.on_screen(point)
    names.sheet.taken.push(around(x, y, 2 * names.radius(), 2 * names.radius()))
  }

  // A name that reached over the next landing could be taken for that one's.
  most = pixel(2.0 * layout.shortest_reach * scale) - 8
  for place in [base] + river.places().sorted_by(it => not river.is_village(it)) {
    point = drawn.points[place]
    (x, y) = names.on_screen(point)
    inside = x.clamp(bounds.left + 32, max(bounds.left + 32, bounds.left + bounds.width - 32))
    spots =
      [y - names.step(), y + names.step()].map(row => Spot { x: inside, y: row, align: :center })
    if names.fit(river.name(place), "", point, spots, outline, most) is some(name) {
      names.places[place] = name
    }
  }

  names
}

// The boats and the depths come after the places, whose names then keep still as the time changes.
// A boat's tag goes below those of the `neighbors` that share its landing.
pub fn Names.add_boat(edit self, name: Str, suffix: Str, at: Point, neighbors: Int) -> Name? {
  @fit(name, suffix, at, @spots_near(at, (neighbors + 1) * line_height + 6), tag_end, 130)
}

pub fn Names.add_depth(edit self, text: Str, at: Point) -> Name? {
  @fit(text, "", at, @spots_near(at, 6), outline, width_of(text))
}

fn Names.spots_near(self, at: Point, farthest: Int) -> List<Spot> {
  (x, y) = @on_screen(at)
  var spots = List<Spot>()
  for align in [Align.center, Align.start, Align.end] {
    for side in [1, -1] {
      for away in 0..=farthest by 6 {
        spots.push(Spot { x, y: y + side * (@step() + away), align })
      }
    }
  }

  spots
}

// From the middle of a mark to that of the line next to it.
fn Names.step(self) -> Int { @radius() + line_height / 2 }

// Of the largest mark.
fn Names.radius(self) -> Int { pixel(11.0 * @scale) }

fn Names.on_screen(self, point: Point) -> (Int, Int) {
  (pixel(point.x * @scale), pixel(point.y * @scale))
}

// Only the name is ever shortened, and not its suffix.
fn Names.fit(
  edit self,
  name: Str,
  suffix: Str,
  at: Point,
  spots: [Spot],
  ends: Int,
  most: Int,
) -> Name? {
  extra = width_of(suffix) + 2 * ends
  area = (try @sheet.place(
    spots,
    widths_for(name, most: most).map(width => width + extra),
    line_height,
  )).area
  kept = shortened(name, area.width - extra)
  Name {
    text: kept + suffix,
    is_whole: kept == name,
    x: F64(area.left) + F64(area.width) / 2.0 - at.x * @scale,
    y: F64(area.top) + F64(area.height) / 2.0 - at.y * @scale,
    width: width_of(kept) + width_of(suffix),
  }
}

fn shortened(name: Str, width: Int) -> Text {
  if width_of(name) <= width { return name }

  var kept = ""
  for letter in name.chars {
    if width_of("{kept}{letter}…") > width { break }
    kept.push_char(letter)
  }

  "{kept.trim()}…"
}
