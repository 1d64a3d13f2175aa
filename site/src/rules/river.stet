// A branching river. It's a tree of landings, with the team's base at its root.
import json { Json }
import ./shallows { Name, Shallows }

// The base is place 0, and the landings are numbered from 1.
pub type Place = Size

pub const base: Place = 0

pub type Kilometers = Int where 1 <= it <= 2000, "Enter whole kilometers, from 1 to 2000."
pub type Voters = Int where 1 <= it <= 1_000_000, "Enter a whole number, from 1 to 1000000."

// This is in km/h, so its `units` are tenths of that.
pub type Speed = Decimal(1) where 0 <= it <= 99.9, "Enter a speed from 0 to 99.9."

pub type Direction = upstream | downstream

// The water that joins a landing to `from`, its neighbor on the way to the base. `lies` is where
// the landing is, as seen from there.
pub data Reach {
  from: Place,
  lies: Direction = :upstream,
  distance: Kilometers,
  current: Speed,
  shallows: Shallows? = none,
}

// A boat can spend the night at any landing. One that has voters is a village.
pub data Landing { name: Name, voters: Voters? = none, reach: Reach }

// Each landing is reached from an earlier place, so every one has exactly one way to the base.
pub data River { base_name: Name, landings: List<Landing> = [] } where is_tree(landings)

pub River is Json

fn is_tree(landings: [Landing]) -> Bool {
  for index, landing in landings {
    if landing.reach.from > index { return false }
  }

  true
}

pub fn River.has(self, place: Place) -> Bool { place <= @landings.size }

pub fn River.landing(self, place: Place) -> read Landing { @landings[place - 1] }

pub fn River.name(self, place: Place) -> Text {
  if place == base { @base_name } else { @landing(place).name }
}

pub fn River.is_village(self, place: Place) -> Bool {
  place != base and @has(place) and @landing(place).voters is not none
}

// Every place but the base.
pub fn River.places(self) -> List<Place> { List.filled_by(@landings.size, index => index + 1) }

// The landings that are reached straight from a place.
pub fn River.beyond(self, place: Place) -> List<Place> {
  @places().filter(other => @landing(other).reach.from == place)
}

pub fn River.are_neighbors(self, a: Place, b: Place) -> Bool {
  a != b and @has(max(a, b)) and @landing(max(a, b)).reach.from == min(a, b)
}

// Each landing is reached from an earlier place. So of two neighbors, the later is the farther from
// the base, and its reach is the one between them.
pub fn far_end(a: Place, b: Place) -> Place { max(a, b) }

pub fn River.reach_between(self, a: Place, b: Place) -> read Reach {
  claim if @are_neighbors(a, b) {
    a != base and result == @landing(a).reach and result.from == b
      or b != base and result == @landing(b).reach and result.from == a
  }

  @landing(far_end(a, b)).reach
}

// Every place that a boat touches between two places, with both ends. It skips no landing, and so
// no shallows either. It touches none twice, and on a river there's only one such way.
pub fn River.way(self, from: Place, to: Place) -> List<Place> {
  require @has(from) and @has(to)
  claim result.size > 0 and result[0] == from and result[result.size - 1] == to
  claim every i in 1..result.size { @are_neighbors(result[i - 1], result[i]) }
  claim result.all_distinct(place => place)

  // This is why the place that each step adds is a new one.
  claim every place in result { place <= max(from, to) }

  // The later of two places can't be on the other's way to the base, so the boat has to pass its
  // reach.
  if from == to { return [from] }
  if from > to { return [from] + @way(@landing(from).reach.from, to) }
  @way(from, @landing(to).reach.from) + [to]
}

pub fn River.distance(self, from: Place, to: Place) -> Int {
  way = @way(from, to)
  var distance = 0
  for i in 1..way.size { distance += @reach_between(way[i - 1], way[i]).distance }

  distance
}

pub fn River.distance_from_base(self, place: Place) -> Int { @distance(base, place) }
