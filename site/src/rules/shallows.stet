// A shallow stretch, and the depth that's forecast there for any day.
import json { Json }
import ./season { Centimeters, Day }

pub type Name = Text where not it.is_blank(), "Enter a name."

pub data Reading { day: Day, depth: Centimeters }

// The readings are in order, with at most one for a day.
pub data Shallows { name: Name, readings: List<Reading> } where is_forecast(readings)

pub Shallows is Json

pub fn is_forecast(readings: [Reading]) -> Bool {
  for i in 1..readings.size {
    if readings[i - 1].day >= readings[i].day { return false }
  }

  not readings.is_empty()
}

// The depth changes evenly between readings. Past the last one, water that was falling goes on
// falling, and water that was rising isn't trusted to rise any more.
pub fn Shallows.depth_on(self, day: Int) -> Int {
  claim result >= 0
  claim every reading in @readings {
    if reading.day == day { result == reading.depth }
  }

  claim any reading in @readings { result <= reading.depth }
  claim if @readings.last() is some(last) and day >= last.day { result <= last.depth }

  claim if day <= @readings[0].day { result == @readings[0].depth }
  claim every i in 1..@readings.size {
    if @readings[i - 1].day <= day <= @readings[i].day {
      is_on_line(result, @readings[i - 1], @readings[i], day)
    }
  }

  spec before = @readings[max(0, @readings.size - 2)]
  spec latest = @readings[@readings.size - 1]
  claim if day > latest.day {
    if latest.depth >= before.depth {
      result == latest.depth
    } else {
      is_on_line(result, before, latest, day)
        or result == 0 and is_above_line(0, before, latest, day)
    }
  }

  count = @readings.size
  prove every later in 0..count {
    every earlier in 0..later { @readings[earlier].day < @readings[later].day }
  }

  if count == 1 or day <= @readings[0].day { return @readings[0].depth }
  for i in 1..count {
    if day <= @readings[i].day { return on_line(@readings[i - 1], @readings[i], day) }
  }

  last = @readings[count - 1]
  on_line(@readings[count - 2], last, day).clamp(0, last.depth)
}

// It's the most whole centimeters that aren't above the straight line through the two readings.
spec fn is_on_line(depth: Int, a: Reading, b: Reading, day: Int) -> Bool {
  not is_above_line(depth, a, b, day) and is_above_line(depth + 1, a, b, day)
}

spec fn is_above_line(depth: Int, a: Reading, b: Reading, day: Int) -> Bool {
  depth * (b.day - a.day) > a.depth * (b.day - day) + b.depth * (day - a.day)
}

// This rounds down, since it's safer to expect too little water than too much.
fn on_line(before: Reading, after: Reading, day: Int) -> Int {
  require before.day < after.day
  claim is_on_line(result, before, after, day)
  claim if day == after.day { result == after.depth }
  claim if day == before.day { result == before.depth }
  claim if day >= after.day {
    if after.depth >= before.depth { result >= after.depth } else { result <= after.depth }
  }

  before.depth
    + ((after.depth - before.depth) * (day - before.day)).floor_div(after.day - before.day)
}
