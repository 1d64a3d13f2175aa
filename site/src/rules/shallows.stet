// A shallow stretch, and the depth that's forecast there for any day.
import json { Json }
import ./season { Centimeters, Day }

pub type Name = Text where not it.is_blank(), "Enter a name."

pub data Reading { day: Day, depth: Centimeters }

// The readings are in order, with at most one for a day.
pub data Shallows { name: Name, readings: List<Reading> } where is_forecast(readings)

pub Shallows is Json

pub fn is_forecast(readings: [Reading]) -> Bool {
  for i in 1..readings.size {
    if readings[i - 1].day >= readings[i].day { return false }
  }

  not readings.is_empty()
}

// The depth changes evenly between readings. Past the last one, water that was falling goes on
// falling, and water that was rising isn't trusted to rise any more.
pub fn Shallows.depth_on(self, day: Int) -> Int {
  claim result >= 0
  claim every reading in @readings {
    if reading.day == day { result == reading.depth }
  }

  claim any reading in @readings { result <= reading.depth }
  claim if @readings.last() is some(last) and day >= last.day { result <= last.depth }

  count = @readings.size
  if count == 1 or day <= @readings[0].day { return @readings[0].depth }
  for i in 1..count {
    if day <= @readings[i].day { return on_line(@readings[i - 1], @readings[i], day) }
  }

  last = @readings[count - 1]
  on_line(@readings[count - 2], last, day).clamp(0, last.depth)
}

// This rounds down, since it's safer to expect too little water than too much.
fn on_line(before: Reading, after: Reading, day: Int) -> Int {
  require before.day < after.day

  before.depth
    + ((after.depth - before.depth) * (day - before.day)).floor_div(after.day - before.day)
}
