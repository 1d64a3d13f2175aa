// Finds room for names on a drawing, so that none covers anything else. All lengths are in pixels.
import unicode

pub data Area { left: Int, top: Int, width: Int, height: Int }

pub fn around(x: Int, y: Int, width: Int, height: Int) -> Area {
  Area { left: x - width / 2, top: y - height / 2, width, height }
}

// A label may go with this part of it at `x`, and its middle at `y`.
pub type Align = start | center | end
pub data Spot { x: Int, y: Int, align: Align }

pub data Label { area: Area, spot: Spot }

// `taken` has whatever a label has to keep off.
pub data Sheet { bounds: Area, taken: List<Area> = [] }

spec fn has_pixel(area: Area, x: Int, y: Int) -> Bool {
  area.left <= x < area.left + area.width and area.top <= y < area.top + area.height
}

// Takes the first spot that's free at the first of the widths for which any is.
pub fn Sheet.place(edit self, spots: [Spot], widths: [Int], height: Int) -> Label? {
  claim @bounds == old @bounds
  claim match result {
    none => @taken == old @taken
    some(label) => @taken == old @taken + [label.area] and every x: Int {
      every y: Int {
        if has_pixel(label.area, x, y) {
          has_pixel(@bounds, x, y) and every other in old @taken { not has_pixel(other, x, y) }
        }
      }
    }
  }

  for width in widths {
    for spot in spots {
      left = match spot.align {
        :start => spot.x
        :center => spot.x - width / 2
        :end => spot.x - width
      }

      area = Area { left, top: spot.y - height / 2, width, height }
      if @bounds.holds(area) and not @taken.any(other => other.meets(area)) {
        @taken.push(area)
        return Label { area, spot }
      }
    }
  }

  none
}

fn Area.holds(self, inner: Area) -> Bool {
  @left <= inner.left
    and inner.left + inner.width <= @left + @width
    and @top <= inner.top
    and inner.top + inner.height <= @top + @height
}

fn Area.meets(self, other: Area) -> Bool {
  @left < other.left + other.width
    and other.left < @left + @width
    and @top < other.top + other.height
    and other.top < @top + @height
}

// About how wide a text is in bold at 12px. A label is drawn within its area whatever the font, so
// a bad guess only shortens or squeezes it.
pub fn width_of(text: Str) -> Int {
  var tenths = 0
  for letter in text.chars {
    tenths += match letter {
      ' ' | 'i' | 'í' | 'j' | 'l' | 'I' | '.' | ',' | '\'' | '·' => 34
      'f' | 'r' | 't' | '-' => 43
      'm' | 'w' | 'M' | 'W' | '…' => 108
      'A'..='Z' => 86
      else => 70 * unicode.char_width(letter)
    }
  }

  tenths.ceil_div(10)
}

// The widths to try for a name: all of it, and then less and less while it would still say
// something.
pub fn widths_for(name: Str, most: Int = 300) -> List<Int> {
  widest = min(width_of(name), max(most, 50))
  [widest] + [200, 130, 100, 75, 50].filter(width => width < widest)
}

pub fn pixel(length: F64) -> Int {
  length.round().to_int() else panic("a length isn't a number")
}
