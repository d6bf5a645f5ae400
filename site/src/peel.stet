// How a row leaves the page. It lifts from the head end like a strip of tape, and lands in the
// street.
import math { pi }
import ./crew { Place, crew_size }
import ./geometry { Point, ease }

// A dot on the screen, in pixels.
pub data Blot { centre: Point, radius: F64 }

// Each dot's place on the page and its place in the street.
pub data Flight { from: List<Blot>, to: List<Blot> }

// The share of the flight for which the tail waits after the head has set off.
const stagger = 0.45
const lift = 110.0

// `progress` runs from 0 to 1.
pub fn Flight.at(self, progress: F64) -> List<Blot> {
  List.filled_by(crew_size, place => @blot(place, progress))
}

fn Flight.blot(self, place: Place, progress: F64) -> Blot {
  (from, to) = (@from[place], @to[place])
  sets_off = stagger * (1.0 - F64(place) / F64(crew_size - 1))
  share = ease(progress, sets_off, sets_off + 1.0 - stagger)
  height = (share * pi).sin()
  Blot {
    centre: from.centre + (to.centre - from.centre) * share + Point { y: -lift * height },
    radius: (from.radius + (to.radius - from.radius) * share) * (1.0 + height * 0.7),
  }
}
