// Where a boat is at a given moment.
import ../rules/outings { Outing }
import ../rules/river { Place, base }
import ../rules/season { Minute, Season }

// A boat that's under way is `share` of the way along the reach to `place`, from its base end.
pub type Whereabouts =
  | moored(place: Place)
  | stuck(place: Place)
  | under_way(place: Place, share: F64)

// A boat's outings have to be in the order that it sails them, as `sail_all` gives them.
pub fn of(boat: Int, outings: [Outing], season: Season, now: Minute) -> Whereabouts {
  for outing in outings {
    (voyage, journey) = (outing.voyage, outing.journey)
    if voyage.boat.id != boat { continue }

    for i, passage in journey.passages {
      leg = voyage.legs[i]
      if now <= passage.leaves { return :moored(leg.from) }
      if now < passage.arrives {
        done = F64(now - passage.leaves) / F64(passage.arrives - passage.leaves)
        return if leg.is_outward() {
          :under_way(leg.to, done)
        } else {
          :under_way(leg.from, 1.0 - done)
        }
      }
    }

    sailed = journey.passages.size
    if journey.ending != :home and sailed > 0 {
      place = voyage.legs[sailed].from
      return if now < journey.ready_for(voyage, season, sailed) {
        :moored(place)
      } else {
        :stuck(place)
      }
    }
  }

  :moored(base)
}

pub fn Whereabouts.landing(self) -> Place? {
  match self {
    :moored(place) | :stuck(place) => place
    :under_way(_, _) => none
  }
}
